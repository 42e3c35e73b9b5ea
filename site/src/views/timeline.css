.timeline {
  position: relative;
  display: grid;
  grid-template-columns: var(--gutter) minmax(0, 1fr);
  padding: 0 1rem 0.75rem;
  user-select: none;
}

.toolbar {
  grid-column: 1 / -1;
  display: flex;
  flex-wrap: wrap;
  align-items: center;
  gap: 0.5rem 0.75rem;
  padding-block: 0.6rem;
}

.zoom { display: flex; margin-inline-start: auto }

.labels { display: flex; flex-direction: column; justify-content: space-between; padding-top: 1.5rem }
.time { position: relative; overflow: clip }
.scrubber { cursor: col-resize; touch-action: pan-y }

.shade {
  position: absolute;
  inset: 1.5rem auto 0 0;
  container-type: inline-size;
  background: repeating-linear-gradient(135deg, rgb(255 255 255 / 0.16) 0 2px, rgb(255 255 255 / 0.06) 2px 8px);
  box-shadow: inset -1px 0 rgb(255 255 255 / 0.45);
  pointer-events: none;
}

.shade span { display: block; padding: 0.4rem 0.1rem; font-size: 0.72rem; writing-mode: vertical-rl }
@container (max-width: 1.3rem) { .shade span { display: none } }

.playhead {
  position: absolute;
  inset-block: 0;
  width: 2px;
  margin-left: -1px;
  background: #ffe9a8;
  pointer-events: none;
}

.playhead::before {
  content: "";
  position: absolute;
  left: -5px;
  border: 6px solid transparent;
  border-top: 9px solid #ffe9a8;
}

.ruler {
  position: relative;
  height: 1.5rem;
  overflow: clip;
  color: var(--muted-foreground);
  font-size: 0.72rem;
  font-variant-numeric: tabular-nums;
}

.ruler span {
  position: absolute;
  bottom: 0;
  padding: 0 0 0.2rem 0.3rem;
  border-left: 1px solid var(--line);
}

.caption { align-self: center; margin-top: 0.6rem; color: var(--muted-foreground) }

.overview { margin-top: 0.6rem; cursor: grab; touch-action: pan-y }
.overview svg { display: block; width: 100%; height: 1.6rem; border-radius: 5px; background: var(--well) }

.discarded { fill: rgb(255 255 255 / 0.25) }

.window {
  fill: rgb(255 255 255 / 0.09);
  stroke: rgb(255 255 255 / 0.7);
  stroke-width: 1.5;
  vector-effect: non-scaling-stroke;
}

@media (max-width: 40rem) {
  .timeline { padding-inline: 0.6rem }
  .toolbar { column-gap: 0.4rem }
  .caption { font-size: 0.7rem }
}
