.workspace { flex: 1; min-height: 0; }

.dock { display: flex; flex-direction: column; height: 100%; background: var(--card); font-size: 0.85rem; }
.dock :global(.breaches), .dock :global(.areas) { max-height: 100%; border: 0; border-radius: 0; }
.dock :global(td), .dock :global(th) { height: 1.9rem; padding-block: 0; font-size: 0.82rem; }
.dock :global(.over) { color: var(--over); }

@media (width < 900px) {
  .workspace { flex: none; height: 56rem; }
}
