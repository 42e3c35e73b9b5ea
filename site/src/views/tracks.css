.lanes { position: relative; overflow: clip }

.lane {
  height: var(--lane-height);
  border-top: 3px solid var(--console);
  background: var(--well);
  touch-action: pan-y;
}

.strip { position: absolute; inset-block: 0; pointer-events: none }
