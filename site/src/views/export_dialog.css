.export { display: grid; grid-template-columns: minmax(0, 1fr); gap: 0.75rem }
header { display: flex; align-items: center; justify-content: space-between; gap: 1rem }
h2, p { margin: 0 }
.summary { color: var(--muted-foreground); font-size: 0.875rem }
.alert { overflow-wrap: anywhere }
footer { display: flex; flex-wrap: wrap; justify-content: end; gap: 0.5rem }

@media (max-width: 40rem) {
  .export :global(table) { min-width: 0 !important; font-size: 0.85rem }
  .export :global(:is(th, td):nth-child(2)) { padding-inline: 0.4rem 0 !important }
}
