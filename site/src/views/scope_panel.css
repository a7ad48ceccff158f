.scope {
  display: flex;
  flex-direction: column;
  height: 100%;
  padding: 0 1rem 0 3.75rem;
  overflow: clip;
  background: #121824;
  color: var(--foreground);
}

.bar { display: flex; flex-wrap: wrap; align-items: center; gap: 0.25rem 0.75rem; margin-top: 0.35rem; }
.lanes { display: flex; flex: 1; flex-direction: column; gap: 0; min-height: 0; margin: 0; padding: 0; }
.unit { display: flex; align-items: center; gap: 0.4rem; margin: 0 0 0 auto; font-size: 0.8rem; }
.unit select { width: auto; min-height: 1.7rem; height: 1.7rem; padding-block: 0; }
.tools { display: flex; align-items: center; }

/* Its width is fixed, so that the strip beside it holds still while it's dragged. */
.position { flex: 0 1 17.5rem; margin: 0; color: var(--muted-foreground); font-size: 0.75rem; text-align: right; }

@media (width < 900px) {
  .bar { margin-left: -2.75rem; }
  .unit { margin-left: 0; }
  .position { text-align: left; }
}
