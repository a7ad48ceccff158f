.workspace { flex: 1; min-height: 0; }

.dock { display: flex; flex-direction: column; height: 100%; background: var(--card); font-size: 0.85rem; }
.bar { display: flex; align-items: center; justify-content: space-between; gap: 0.5rem; padding-inline: 1rem 0.5rem; border-bottom: 1px solid var(--border); white-space: nowrap; }
.bar small { overflow: hidden; text-overflow: ellipsis; }
.tables { flex: 1; min-height: 0; margin: 0; padding: 0; }

.dock :global(.breaches) { max-height: 100%; margin: 0; }
.dock :global(.breaches), .dock :global(.areas) { border: 0; border-radius: 0; }
.dock :global(td), .dock :global(th) { height: 1.9rem; padding-block: 0; font-size: 0.82rem; }
.dock :global(.hint) { padding: 2.5rem 1rem 0; color: var(--muted-foreground); text-align: center; }
.dock :global(.over) { color: var(--over); }

@media (width < 900px) {
  .workspace { flex: none; height: 56rem; }
}
