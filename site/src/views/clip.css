.clip {
  position: absolute;
  top: calc(var(--lane) * var(--lane-height) + 9px);
  height: calc(var(--lane-height) - 15px);
  min-width: 3px;
  min-height: 0;
  padding: 0;
  border-radius: 4px;
  background: color-mix(in srgb, var(--tone) 16%, transparent);
  pointer-events: auto;
  cursor: grab;
}

/* A short clip is still easy to catch. */
.clip::before { content: ""; position: absolute; inset: -5px -3px }
.clip:hover { background: color-mix(in srgb, var(--tone) 30%, transparent) }
.clip[aria-pressed="true"] { z-index: 1; outline: 2px solid white; outline-offset: 2px }
.clip.locked { cursor: pointer }

.step { position: absolute; inset-block: 0; min-width: 2px; border-radius: 3px; background: var(--tone) }
.step.cue { inset-block: 25%; background: color-mix(in srgb, var(--tone) 55%, white) }

.step.rest {
  background: repeating-linear-gradient(-45deg, transparent 0 4px, color-mix(in srgb, var(--tone) 45%, transparent) 4px 6px);
}

.lock {
  position: absolute;
  top: -6px;
  right: -5px;
  display: grid;
  padding: 2px;
  border-radius: 50%;
  background: white;
  color: var(--console);
}

.lock :global(svg) { width: 9px; height: 9px; stroke-width: 3 }

@media (prefers-reduced-motion: no-preference) {
  .clip.glides, .glides .step { transition: left 0.25s, width 0.25s }
}
