.segmented button { padding-inline: 0.4rem; font-size: 0.72rem; }

.geometry { display: flex; align-items: center; gap: 0.4rem; }
.mixes { display: grid; flex: 1; grid-auto-rows: minmax(2.1rem, auto); margin: 0; padding: 0; font-size: 0.7rem; line-height: 1.2; }
.mixes li { display: flex; align-items: center; gap: 0.35rem; margin: 0; }
.mixes b { color: var(--coil); font-size: 0.8rem; }

.hinge { --field-width: 4.25rem; display: grid; grid-template-columns: 4.75rem 1fr; align-items: end; margin-top: 0.3rem; }
.hinge small { display: block; font-size: 0.72rem; white-space: nowrap; }
.slider input { display: block; width: 100%; height: 1.5rem; min-height: 0; margin: 0; }
.key { margin: 0.3rem 0 0; font-size: 0.72rem; }

@media (pointer: coarse) {
  .slider input { height: 2rem; }
}
