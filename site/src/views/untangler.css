.untangler { display: grid; gap: 0.45rem; margin-top: 0.25rem; outline: none }
.big { min-height: 2.6rem; font-size: 1rem }
small { color: var(--muted-foreground); font-size: 0.78rem; font-variant-numeric: tabular-nums }

.searching { display: flex; align-items: center; gap: 0.75rem; min-height: 2.6rem }
.searching progress { flex: 1; width: auto }
.choices { display: grid; grid-template-columns: 1fr 1fr; gap: 0.45rem }
