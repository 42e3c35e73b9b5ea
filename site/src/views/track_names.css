.new { margin: 0 0 0.15rem -0.5rem; color: var(--muted-foreground) }

.names { margin: 0; padding: 0 0.35rem 0 0; list-style: none }
.names li { display: flex; align-items: center; height: var(--lane-height); margin: 0 }

.open { flex: 1; justify-content: start; min-width: 0; margin-left: -0.5rem; font-size: 0.875rem }
.name { overflow: hidden; color: var(--tone); font-weight: 600; text-overflow: ellipsis; white-space: nowrap }
.count { color: var(--muted-foreground); font-size: 0.75rem; font-variant-numeric: tabular-nums }

@media (max-width: 40rem) {
  .new, .open { padding-inline: 0.5rem 0; font-size: 0.7rem }
  .new { gap: 0.15rem }
  .names .icon { width: 1.5rem; min-width: 0; padding: 0 }
}
