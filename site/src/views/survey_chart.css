/* The margins are half a slider's thumb, so that the thumb points at its own angle. */
svg { display: block; width: calc(100% - 16px); height: 2.75rem; margin: 0 8px -0.3rem; border-radius: 3px; background: var(--muted); }
path { vector-effect: non-scaling-stroke; transition: opacity 0.15s; }

.too-much { fill: var(--over); opacity: 0.22; }
.load { fill: none; stroke: var(--coil); stroke-width: 1.4; stroke-linejoin: round; }
.stale .load { opacity: 0.2; }
.here { stroke: var(--foreground); }
