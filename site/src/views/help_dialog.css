.help { display: grid; gap: 0.5rem; font-size: 0.9rem }
header { display: flex; align-items: center; justify-content: space-between }
h2, p { margin: 0 }
h3 { margin: 0.5rem 0 0; font-size: 0.95rem }

svg { width: 100% }
.response { fill: var(--selected); stroke: var(--chart-1); stroke-width: 1 }
.shown { fill: var(--chart-1) }
text { fill: var(--muted-foreground); font-size: 6.5px }
