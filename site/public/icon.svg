<svg xmlns="http://www.w3.org/2000/svg" viewBox="0 0 32 32">
  <rect width="32" height="32" rx="7" fill="#11141f"/>
  <path d="M10 25c5 0 5-19 9.5-19S24 25 30 25z" fill="#3fc1e8"/>
  <path d="M2 25c5 0 5-13 9-13s5 13 11 13z" fill="#ff8a5c"/>
</svg>
