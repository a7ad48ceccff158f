.check { margin-bottom: 0.4rem; }
.line { display: flex; align-items: center; justify-content: space-between; gap: 0.5rem; margin-bottom: 2px; }
h3 { margin: 0; font-size: 0.85rem; font-weight: 500; }

.meter { display: flex; flex: 1; align-items: center; gap: 0.4rem; min-height: 1.15rem; padding: 0; font-size: 0.75rem; }
.meter:hover { background: var(--muted); }
.meter b { width: 0.7rem; color: var(--coil); }

.track { position: relative; flex: 1; height: 6px; border-radius: 3px; background: var(--border); }
.track::after { content: ""; position: absolute; inset: -3px auto -3px var(--limit); width: 2px; background: var(--foreground); }
.fill { display: block; height: 100%; border-radius: 3px; background: var(--coil); transition: width 0.1s; }
.over .fill { background: var(--over); }

.peak, .percent { min-width: 2.2rem; text-align: right; }
.percent { color: var(--muted-foreground); }
.over .peak, .over .percent { color: var(--over); font-weight: 700; }

@media (pointer: coarse) {
  .meter { min-height: 1.75rem; }
}
