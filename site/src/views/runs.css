.runs { display: flex; flex-wrap: wrap; align-items: center; gap: 0 0.75rem; padding: 0.25rem 1rem 0; border-bottom: 1px solid var(--line) }

/* The tabs wrap, and don't scroll, so that every run's score is in sight. */
.runs :global([role=tablist]) { flex-wrap: wrap; gap: 0; overflow: visible; border: 0; box-shadow: none }
.runs :global([role=tab]) { flex-direction: column; gap: 0; min-width: 4.5rem; height: auto; padding: 0.3rem; line-height: 1.25 }

.run-name { font-size: 0.75rem }
.run-score { font-size: 0.9rem; font-weight: 600; font-variant-numeric: tabular-nums }
.buttons { display: flex; margin-inline-start: auto; padding-block: 0.25rem }
.run { margin: 0; padding: 0 }

@media (max-width: 40rem) {
  .runs { column-gap: 0; padding-inline: 0.6rem }
  .buttons button { padding-inline: 0.5rem }
}
