svg { flex: none; width: 7.5rem; overflow: visible; }
text { font-size: 9px; text-anchor: middle; paint-order: stroke; stroke: var(--card); stroke-width: 2px; }

.bore { fill: var(--muted-foreground); fill-opacity: 0.025; stroke: var(--muted-foreground); stroke-opacity: 0.2; }
.plane { fill: var(--primary); fill-opacity: 0.22; stroke: var(--primary); stroke-linejoin: round; }
.coil { fill: var(--coil); stroke: var(--coil); }
.coil text { font-size: 11px; font-weight: 700; }
.axis { fill: var(--foreground); stroke: var(--foreground); }
