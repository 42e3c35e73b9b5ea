.play { width: 5.75rem }
.clock { min-width: 3.2rem; font-weight: 600; font-variant-numeric: tabular-nums }
input { flex: 1 1 7rem; width: auto; min-width: 0 }

@media (max-width: 40rem) {
  .segmented button { padding-inline: 0.4rem; font-size: 0.78rem }
}
