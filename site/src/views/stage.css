.stage {
  --caption-height: 1.5rem;
  position: relative;
  display: flex;
  flex: 1;
  flex-direction: column;
  min-height: 0;
  cursor: crosshair;
  touch-action: pan-y;
  user-select: none;
}

.seam, .marked, .hairline { position: absolute; top: var(--caption-height); bottom: 0; pointer-events: none; }
.seam { border-left: 1px dashed rgb(255 255 255 / 45%); }
.marked { border-inline: 1px solid rgb(255 255 255 / 50%); background: rgb(255 255 255 / 7%); }
.hairline { border-left: 1px solid rgb(255 255 255 / 35%); }
.hairline span { z-index: 1; top: calc(100% + 0.25rem); }
.marked span { bottom: 2px; left: 50%; }

.marked span, .hairline span {
  position: absolute;
  padding: 0 0.4rem;
  border-radius: 4px;
  background: #303a4e;
  font-size: 0.7rem;
  white-space: nowrap;
}

.cursor { position: absolute; top: var(--caption-height); bottom: 0; border-left: 1px solid white; cursor: ew-resize; }
.cursor::before { content: ""; position: absolute; inset: 0 -7px; }

.cursor b {
  position: absolute;
  top: -0.3rem;
  width: 14px;
  translate: -50%;
  border-radius: 3px 3px 7px 7px;
  background: white;
  color: var(--paper);
  font-size: 0.7rem;
  text-align: center;
}

.time-axis { position: relative; flex: none; height: 1.5rem; }

/* A label is centered on its time, except that it leans inward at the right edge. */
.time-axis span {
  position: absolute;
  top: 0.25rem;
  left: var(--at);
  translate: min(-50%, (100% - var(--at)) * 10 - 100%);
  color: var(--muted-foreground);
  font-size: 0.7rem;
  white-space: nowrap;
}

/* One finger of a pinch may land beside the plots, or on the time axis. `grip_at` in
   state/pointing.stet relies on this margin being the only place where the stage itself is hit. */
@media (any-pointer: coarse) {
  .stage::before { content: ""; position: absolute; inset: 0 -1rem -1.5rem -3.75rem; }
  .time-axis { pointer-events: none; }
}

@media (width < 900px) {
  .time-axis span:nth-child(even) { display: none; }
}

@media (width < 600px) {
  .stage { --caption-height: 2.5rem; }
}
