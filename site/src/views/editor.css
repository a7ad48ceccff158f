.editor { --code-min-height: min(22rem, 45dvh); --code-max-height: min(22rem, 45dvh); width: 55rem; max-width: calc(100vw - 1rem); }

.sheet { display: grid; grid-template-columns: minmax(0, 1fr) 19rem; align-items: start; gap: 1rem; }
.guide { color: var(--muted-foreground); font-size: 0.85rem; }
.guide pre { margin-block: 0.6rem; color: var(--foreground); }
[role="status"] { min-height: 1.5em; }

footer { display: flex; flex-wrap: wrap; gap: 0.5rem; }
.end { margin-left: auto; }

@media (width < 700px) {
  .sheet { grid-template-columns: minmax(0, 1fr); }
}
