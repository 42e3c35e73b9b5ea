.figures { display: flex; flex-wrap: wrap; align-items: baseline; gap: 0 0.5rem; margin: 0 }
.figures strong { font-size: 2.5rem; font-variant-numeric: tabular-nums; line-height: 1.1; letter-spacing: -0.02em }
.own { color: var(--muted-foreground); font-size: 1.3rem }
.meaning { margin: 0; color: var(--muted-foreground); font-size: 0.85rem }
.scope { color: var(--muted-foreground); font-size: 0.85rem }
.repeat { font-size: 0.78rem }
