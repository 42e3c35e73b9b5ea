.lanes { position: relative; overflow: clip }

.background { touch-action: pan-y }

.lane {
  height: var(--lane-height);
  border-top: 3px solid var(--console);
  background: var(--well);
}

.strip { position: absolute; inset-block: 0; pointer-events: none }
