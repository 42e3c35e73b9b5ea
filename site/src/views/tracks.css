.names { margin: 0; padding: 0 0.5rem 0 0; list-style: none }

.names li {
  display: flex;
  align-items: center;
  gap: 0.4rem;
  height: var(--lane-height);
  margin: 0;
  font-size: 0.875rem;
}

.name { overflow: hidden; color: var(--tone); font-weight: 600; text-overflow: ellipsis; white-space: nowrap }
.count { color: var(--muted-foreground); font-size: 0.75rem; font-variant-numeric: tabular-nums }

.lanes { position: relative; overflow: clip }

.lane {
  height: var(--lane-height);
  border-top: 3px solid var(--console);
  background: var(--well);
}

.strip { position: absolute; inset-block: 0; pointer-events: none }

.clip {
  position: absolute;
  top: calc(var(--lane) * var(--lane-height) + 9px);
  height: calc(var(--lane-height) - 15px);
  min-width: 3px;
  min-height: 0;
  padding: 0;
  border-radius: 4px;
  background: color-mix(in srgb, var(--tone) 16%, transparent);
  pointer-events: auto;
}

.step { position: absolute; inset-block: 0; min-width: 2px; border-radius: 3px; background: var(--tone) }
.step.cue { inset-block: 25%; background: color-mix(in srgb, var(--tone) 55%, white) }

.step.rest {
  background: repeating-linear-gradient(-45deg, transparent 0 4px, color-mix(in srgb, var(--tone) 45%, transparent) 4px 6px);
}

.lock {
  position: absolute;
  top: -6px;
  right: -5px;
  display: grid;
  padding: 2px;
  border-radius: 50%;
  background: white;
  color: var(--console);
}

.lock :global(svg) { width: 9px; height: 9px; stroke-width: 3 }

@media (prefers-reduced-motion: no-preference) {
  .clip, .step { transition: left 0.25s, width 0.25s }
}
