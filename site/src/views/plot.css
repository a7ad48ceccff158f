.plot { position: relative; display: flex; flex: auto; flex-direction: column; min-height: 0; margin: 0; }

/* What doesn't fit goes on another line, since a figure that's cut short reads as a smaller one. */
figcaption, .readouts { display: flex; flex-wrap: wrap; align-items: center; gap: 0 0.5rem; }

figcaption {
  flex: none;
  min-height: var(--caption-height);
  margin: 0;
  color: var(--foreground);
  font-size: 0.78rem;
  white-space: nowrap;
}

figcaption > .muted { flex: auto; }
.readout { min-width: 5rem; }

/* An unseen copy of the longest figure holds the readout's width, so the caption doesn't wrap and
   shift the plots as the pointer moves. Its padding stands for the coil's line and letter. */
.readout::after { content: attr(data-longest); display: block; height: 0; padding-left: calc(0.85rem + 1em); visibility: hidden; }

.readout b { color: var(--coil); }
.readout b::before { content: ""; display: inline-block; width: 0.6rem; margin-right: 0.25rem; border-top: 2px solid; vertical-align: middle; }

@media (width < 900px) {
  .readout { min-width: 0; }
}

/* On a phone the figures always begin a line of their own. */
@media (width < 600px) {
  figcaption, .readouts { gap: 0 0.3rem; }
  figcaption > b { min-width: calc((100% - 0.6rem) / 3); }
  .readouts { width: 100%; }
  .readout { flex: 1; min-width: max-content; }
}

.paper { position: relative; flex: 1; border-radius: 4px; background: var(--paper); }
svg { position: absolute; inset: 0; width: 100%; height: 100%; }
path { vector-effect: non-scaling-stroke; }

.tick {
  position: absolute;
  right: calc(100% + 6px);
  translate: 0 -50%;
  color: var(--muted-foreground);
  font-size: 0.68rem;
}

.grid { stroke: rgb(255 255 255 / 7%); }
.stripes { fill: var(--over); stroke: var(--over); opacity: 0.2; }
.shade { fill: var(--coil); opacity: 0.35; }
.limit { stroke: var(--coil); stroke-dasharray: 5 4; }
.limit.shared { stroke: var(--over); }

.trace {
  fill: var(--coil);
  fill-opacity: 0.12;
  stroke: var(--coil);
  stroke-width: 1.2;
  stroke-linejoin: round;
}
