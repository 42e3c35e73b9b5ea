.top { display: flex; flex-wrap: wrap; align-items: center; gap: 0.5rem 0.75rem; padding-block: 0.75rem }
.logo { width: 2rem; height: 2rem; color: var(--primary-text) }
hgroup { flex: 1 1 14rem }
h1 { margin: 0; font-size: 1.15rem; line-height: 1.3 }
hgroup p { margin: 0; color: var(--muted-foreground); font-size: 0.85rem }

.commands { display: flex; flex-wrap: wrap; align-items: center; gap: 0.15rem }
.export { margin-inline-start: 0.4rem }
.example { display: grid; padding-block: 0.2rem; text-align: start }
.alert { margin: 0 0 0.75rem }

@media (max-width: 40rem) {
  .commands { flex: 1 1 100%; flex-wrap: nowrap; justify-content: space-between; gap: 0; min-width: 0 }
  .commands :global(.icon) { flex: 0 1 auto; min-width: 0 }
  .export { margin: 0 }
}
