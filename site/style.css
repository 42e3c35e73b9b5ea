@import "stet/look";

@palette { color: #5b4bdb; gray: cool }

:root {
  /* The console is dark in either theme, as a scanner's control room is. */
  --console: #11141f;
  --well: #1a1f2e;
  --line: #333b52;
  --gutter: 9.5rem;
  --plot-height: clamp(9rem, 24vh, 18rem);
  --lane-height: 2.5rem;
}

html, body { background: var(--sidebar) }

.app { max-width: 110rem; margin-inline: auto; padding: 0 1.25rem 1.25rem }

.top { display: flex; flex-wrap: wrap; align-items: center; gap: 0.5rem 0.75rem; padding-block: 0.75rem }
.top .logo { width: 2rem; height: 2rem; color: var(--primary-text) }
.top hgroup { flex: 1 1 14rem }
.top h1 { margin: 0; font-size: 1.15rem; line-height: 1.3 }
.top p { margin: 0; color: var(--muted-foreground); font-size: 0.85rem }

main { display: grid; grid-template-columns: minmax(0, 1fr) 21.5rem; align-items: start; gap: 1rem }

.console {
  border: 1px solid var(--line);
  border-radius: 14px;
  background: var(--console);
  color: var(--foreground);
}
