.masthead {
  display: flex;
  grid-column: 1 / -1;
  flex-wrap: wrap;
  align-items: center;
  gap: 0.5rem;
  padding: 0.5rem 1rem;
  border-bottom: 1px solid var(--border);
}

h1 { display: flex; align-items: center; gap: 0.5rem; width: 19rem; margin: 0; font-size: 1.05rem; }
h1 :global(svg) { color: var(--primary-text); }
select { width: 12rem; text-overflow: ellipsis; }
.about { display: grid; flex: 1 1 16rem; margin: 0 0 0 0.25rem; font-size: 0.78rem; line-height: 1.25; }
