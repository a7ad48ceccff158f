.stage {
  position: relative;
  display: flex;
  flex: 1;
  flex-direction: column;
  min-height: 0;
  cursor: crosshair;
  touch-action: pan-y;
  user-select: none;
}

.time-axis { position: relative; flex: none; height: 1.5rem; }

/* A label is centered on its time, except that it leans inward at the right edge. */
.time-axis span {
  position: absolute;
  top: 0.25rem;
  left: var(--at);
  translate: min(-50%, (100% - var(--at)) * 10 - 100%);
  color: var(--muted-foreground);
  font-size: 0.7rem;
  white-space: nowrap;
}

@media (width < 900px) {
  .time-axis span:nth-child(even) { display: none; }
}
