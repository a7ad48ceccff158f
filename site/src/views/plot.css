.plot { position: relative; display: flex; flex: 1; flex-direction: column; min-height: 0; margin: 0; }

figcaption {
  display: flex;
  align-items: center;
  gap: 0.5rem;
  height: var(--caption-height);
  margin: 0;
  color: var(--foreground);
  font-size: 0.78rem;
  white-space: nowrap;
}

figcaption > .muted { flex: 1; overflow: hidden; }
.readout { min-width: 5rem; }
.readout b { color: var(--coil); }
.readout b::before { content: ""; display: inline-block; width: 0.6rem; margin-right: 0.25rem; border-top: 2px solid; vertical-align: middle; }

@media (width < 900px) {
  .readout { min-width: 0; }
}

/* On a phone the figures have a line of their own, so that they don't cut the unit short. */
@media (width < 600px) {
  figcaption { display: grid; grid-template-columns: repeat(3, 1fr); gap: 0; }
  figcaption > .muted { grid-column: span 2; }
  .readout { min-width: max-content; padding-right: 0.3rem; }
}

.paper { position: relative; flex: 1; border-radius: 4px; background: var(--paper); }
svg { position: absolute; inset: 0; width: 100%; height: 100%; }
path { vector-effect: non-scaling-stroke; }

.tick {
  position: absolute;
  right: calc(100% + 6px);
  translate: 0 -50%;
  color: var(--muted-foreground);
  font-size: 0.68rem;
}

.grid { stroke: rgb(255 255 255 / 7%); }
.stripes { fill: var(--over); stroke: var(--over); opacity: 0.2; }
.shade { fill: var(--coil); opacity: 0.35; }
.limit { stroke: var(--coil); stroke-dasharray: 5 4; }
.limit.shared { stroke: var(--over); }

.trace {
  fill: var(--coil);
  fill-opacity: 0.12;
  stroke: var(--coil);
  stroke-width: 1.2;
  stroke-linejoin: round;
}
