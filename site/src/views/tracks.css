.names { margin: 0; padding: 0 0.5rem 0 0; list-style: none }

.names li {
  display: flex;
  align-items: center;
  gap: 0.4rem;
  height: var(--lane-height);
  margin: 0;
  font-size: 0.875rem;
}

.name { overflow: hidden; color: var(--tone); font-weight: 600; text-overflow: ellipsis; white-space: nowrap }
.count { color: var(--muted-foreground); font-size: 0.75rem; font-variant-numeric: tabular-nums }

.add { margin-inline-start: auto }

.lanes { position: relative; overflow: clip }

.lane {
  height: var(--lane-height);
  border-top: 3px solid var(--console);
  background: var(--well);
  touch-action: pan-y;
}

.strip { position: absolute; inset-block: 0; pointer-events: none }
