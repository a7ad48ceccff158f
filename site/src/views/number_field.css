.number-field { flex: none; width: var(--field-width, 8.25rem); min-height: 1.7rem; gap: 0.3rem; padding: 0 0.45rem; }
input { min-width: 0; min-height: 0; height: 1.6rem; padding: 0; font-weight: 600; }
.muted { font-size: 0.72rem; font-weight: 400; white-space: nowrap; }
