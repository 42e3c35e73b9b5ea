.stage {
  display: grid;
  grid-template-columns: 14.5rem 12rem minmax(0, 1fr);
  gap: 0.75rem 1.5rem;
  padding: 0.85rem 1rem;
  border-bottom: 1px solid var(--line);
}

figure { min-width: 0; margin: 0 }

figcaption {
  margin: 0 0 0.45rem;
  overflow: hidden;
  color: var(--muted-foreground);
  font-size: 0.8rem;
  text-overflow: ellipsis;
  white-space: nowrap;
}

figcaption strong { color: var(--foreground); font-variant-numeric: tabular-nums }

.screen {
  display: grid;
  place-items: center;
  height: 8.25rem;
  border: 4px solid #04050a;
  border-radius: 9px;
  outline: 1px solid var(--line);
  background: radial-gradient(#666b78, #4b4f5b);
  color: white;
}

.picture { width: 5.25rem; height: 5.25rem; stroke-width: 1.5 }
.cue { width: 2.2rem; height: 2.2rem; border: 4px solid white; border-radius: 50%; background: var(--tone) }
.rest { font-size: 1.4rem; letter-spacing: 0.08em }

.cross {
  width: 1.3rem;
  height: 1.3rem;
  background: linear-gradient(white 0 0) center / 2px 100% no-repeat, linear-gradient(white 0 0) center / 100% 2px no-repeat;
}

.brain svg { display: block; width: 100%; height: 8.25rem }
.tissue { fill: #252c42; stroke: #6b7694; stroke-width: 1.5 }
.folds { fill: none; stroke: #4d5878; stroke-width: 1.5; stroke-linecap: round }
.patch { fill: none; stroke: white; stroke-dasharray: 2 2.7 }

.echoes p { margin: 0; font-size: 0.85rem }
.echoes ol { margin: 0; padding: 0; list-style: none }

.echoes li {
  display: grid;
  grid-template-columns: minmax(0, 7rem) 4.6rem minmax(1rem, 1fr) 2.7rem;
  align-items: center;
  gap: 0.5rem;
  height: 1.65rem;
  margin: 0;
  font-size: 0.83rem;
  font-variant-numeric: tabular-nums;
  white-space: nowrap;
}

.what { overflow: hidden; color: var(--tone); font-weight: 600; text-overflow: ellipsis }
.when { color: var(--muted-foreground); text-align: end }
.level { text-align: end }
.bar { border-radius: 3px; background: var(--well) }
.bar i { display: block; height: 0.55rem; border-radius: 3px; background: var(--tone) }
.bar .below { opacity: 0.45 }

@media (max-width: 48rem) {
  .stage { grid-template-columns: minmax(0, 1.2fr) minmax(0, 1fr); gap: 0.6rem 0.75rem; padding-inline: 0.6rem }
  .screen, .brain svg { height: 6.25rem }
  .picture { width: 4rem; height: 4rem }
  figcaption { font-size: 0.72rem }
  .echoes { display: none }
}
