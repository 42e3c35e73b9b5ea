.comparisons { display: grid; gap: 0.8rem; margin: 0; padding: 0; list-style: none }

li { display: grid; grid-template-columns: minmax(0, 1fr) auto; align-items: center; gap: 0.25rem 0.5rem; margin: 0 }

.question { display: block; font-size: 0.9rem; font-weight: 500; text-align: start; white-space: normal; overflow-wrap: anywhere }
.question :global(svg) { display: inline; width: 0.75rem; height: 0.75rem; margin-inline-start: 0.4rem; opacity: 0.5 }
.question:hover { color: var(--primary-text) }
.answer { font-variant-numeric: tabular-nums; white-space: nowrap }
small { grid-column: 1 / -1; color: var(--muted-foreground); font-size: 0.78rem }

.meter { position: relative; grid-column: 1 / -1; height: 0.45rem; border-radius: 1rem; background: var(--secondary) }
.meter i { position: absolute; inset-block: 0; left: 0; border-radius: inherit; background: var(--chart-1) }
.meter b { position: absolute; inset-block: -3px; width: 2px; margin-left: -1px; background: var(--foreground) }

.in-run b { color: var(--foreground); font-variant-numeric: tabular-nums }
