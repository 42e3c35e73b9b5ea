.plot { display: block; width: 100%; height: var(--plot-height); background: var(--well) }
.plot path { vector-effect: non-scaling-stroke; stroke-linejoin: round; stroke-linecap: round }

.grid { stroke: var(--line); opacity: 0.5 }
.zero { stroke: #6b7694 }

.layer { fill: var(--tone); fill-opacity: 0.85; stroke: var(--well); stroke-width: 0.5; stroke-opacity: 0.6 }
.layer.cue { fill: color-mix(in srgb, var(--tone) 55%, white) }
.layer.undershoot { fill-opacity: 0.45 }
.layer.dimmed { opacity: 0.45 }

.total { fill: none; stroke: white; stroke-width: 1.5 }
.images { stroke: white; stroke-width: 6 }

.curve { fill: none; stroke: var(--tone); stroke-width: 2.5 }
.curve.cue { stroke: color-mix(in srgb, var(--tone) 55%, white); stroke-width: 1.5; stroke-dasharray: 4 5 }

.legend { margin: 0; padding: 0.25rem 0.5rem 0 0; color: var(--muted-foreground); font-size: 0.75rem; list-style: none }
.legend li { display: flex; align-items: center; gap: 0.45rem; margin: 0 0 0.3rem }
.legend .title { color: var(--foreground); font-size: 0.8rem; font-weight: 600 }
.legend i { flex: none; width: 1rem }
.key-layer { height: 0.55rem; border-radius: 1rem 1rem 0 0; background: linear-gradient(90deg, #ff8a5c 50%, #3fc1e8 50%) }
.key-total { border-top: 2px solid white }
.key-total.dashed { border-top-style: dashed }
.key-image { height: 6px; background: radial-gradient(circle, white 3px, transparent 3.5px) }

@media (max-width: 40rem) {
  .legend, .legend .title { font-size: 0.68rem }
  .legend i { width: 0.6rem }
  .segmented button { padding-inline: 0.4rem; font-size: 0.78rem }
}
