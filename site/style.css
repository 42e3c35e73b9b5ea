@import "stet/look";

@palette { color: #5b4bdb; gray: cool }

:root {
  /* The console is dark in either theme, as a scanner's control room is. */
  --console: #11141f;
  --well: #1a1f2e;
  --line: #333b52;
  --gutter: 9.5rem;
  --plot-height: clamp(9rem, 24vh, 18rem);
  --lane-height: 2.5rem;
}

html, body { background: var(--sidebar) }

.app { max-width: 110rem; margin-inline: auto; padding: 0 1.25rem 1.25rem }

main { display: grid; grid-template-columns: minmax(0, 1fr) 21.5rem; align-items: start; gap: 1rem }

.console {
  border: 1px solid var(--line);
  border-radius: 14px;
  background: var(--console);
  color: var(--foreground);
}

.panels { display: grid; gap: 0.75rem; align-content: start }

.panel {
  display: grid;
  gap: 0.55rem;
  align-content: start;
  padding: 0.9rem 1rem 1rem;
  border: 1px solid var(--border);
  border-radius: 14px;
  background: var(--card);
}

.panel > header { display: flex; align-items: center; justify-content: space-between; gap: 0.5rem; min-height: 1.9rem }
.panel h2 { margin: 0; font-size: 0.9rem }

/* These have room for "60.0" and for "1800.0". */
.seconds { width: 4.75rem }
.seconds.long { width: 6.25rem }
.seconds input { min-width: 0; font-variant-numeric: tabular-nums }

dialog.roomy { width: min(38rem, 100vw - 1.5rem); max-width: none }
dialog footer .delete { margin-inline-end: auto }

/* On a narrower window the score goes under the timeline, where it's still in sight. */
@media (max-width: 68rem) {
  main { grid-template-columns: minmax(0, 1fr) }
  .panels { grid-template-columns: repeat(auto-fit, minmax(min(19rem, 100%), 1fr)) }
}

@media (max-width: 40rem) {
  :root { --gutter: 6.25rem; --plot-height: 9rem }
  .app { padding-inline: 0.6rem }
}
