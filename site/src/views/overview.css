.overview {
  position: relative;
  flex: 1 1 12rem;
  height: 1.5rem;
  background: var(--paper);
  cursor: pointer;
  touch-action: none;
  user-select: none;
}

svg { position: absolute; inset: 0; width: 100%; height: 100%; }
path { vector-effect: non-scaling-stroke; }
.band { fill: var(--coil); stroke: var(--coil); fill-opacity: 0.12; stroke-opacity: 0.6; }
.stripes { fill: var(--over); stroke: var(--over); opacity: 0.8; }

.thumb {
  position: absolute;
  inset-block: 0;
  min-width: 1px;
  border-radius: 1px;
  outline: 2px solid white;
  background: rgb(255 255 255 / 15%);
}
