@import "stet/look";

@palette { color: #2f5fd0; gray: cool }

:root { --font-size: 14px; --spacing: 3.5px; --radius: 7px; }

/* These are set again in the scope, which is dark even when the page is light. */
:root, .dark {
  --x: light-dark(#a86400, #ffc24d);
  --y: light-dark(#00806f, #3ddcc0);
  --z: light-dark(#5b55dd, #9fa5ff);
  --over: light-dark(#cf1f3f, #ff6079);
  --within: light-dark(#17803d, #5cd68a);
  --paper: #080c14;
}

.coil-x { --coil: var(--x); }
.coil-y { --coil: var(--y); }
.coil-z { --coil: var(--z); }

body { font-variant-numeric: tabular-nums; }
[role="tablist"] { flex: none; max-width: 100%; border: 0; box-shadow: none; }
[role="tab"] { min-height: 2rem; padding-block: 0; font-size: 0.85rem; }

.app { display: grid; grid-template: auto minmax(0, 1fr) / 19.5rem minmax(0, 1fr); height: 100dvh; }
.app > main { display: flex; flex-direction: column; min-width: 0; }

.sidebar { overflow-y: auto; scrollbar-width: thin; border-right: 1px solid var(--border); background: var(--card); }
.sidebar section { padding: 0.6rem 1rem; }
.sidebar section + section { border-top: 1px solid var(--border); }
.sidebar header { display: flex; align-items: center; justify-content: space-between; margin-bottom: 0.35rem; }
.sidebar h2 { margin: 0; font-size: 0.9rem; }

/* On a narrow screen, the page scrolls, and the controls come after the plots. */
@media (width < 900px) {
  .app { display: flex; flex-direction: column; height: auto; }
  .sidebar { order: 1; border: 0; border-top: 1px solid var(--border); }
}
