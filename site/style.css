@import "stet/look";

@palette { color: #2f5fd0; gray: cool }

:root { --font-size: 14px; --spacing: 3.5px; --radius: 7px; }

/* These are set again in the scope, which is dark even when the page is light. */
:root, .dark {
  --x: light-dark(#a86400, #ffc24d);
  --y: light-dark(#00806f, #3ddcc0);
  --z: light-dark(#5b55dd, #9fa5ff);
  --over: light-dark(#cf1f3f, #ff6079);
  --within: light-dark(#17803d, #5cd68a);
  --paper: #080c14;
}

.coil-x { --coil: var(--x); }
.coil-y { --coil: var(--y); }
.coil-z { --coil: var(--z); }

body { font-variant-numeric: tabular-nums; }

.app { display: grid; grid-template-rows: auto minmax(0, 1fr); height: 100dvh; }
.app > main { display: flex; flex-direction: column; min-width: 0; }

.masthead {
  display: flex;
  flex-wrap: wrap;
  align-items: center;
  gap: 0.5rem 0.75rem;
  padding: 0.5rem 1rem;
  border-bottom: 1px solid var(--border);
}

.masthead h1 { margin: 0; font-size: 1rem; }
.masthead select { width: auto; }
