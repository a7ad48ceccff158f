/* It has room for two lines of detail, or one and a warning, so the plots hold still as the verdict changes. */
.banner {
  --tone: var(--within);
  display: flex;
  flex: none;
  align-items: center;
  gap: 0.75rem;
  min-height: 4.25rem;
  padding: 0.25rem 1rem;
  background: color-mix(in srgb, var(--tone) 9%, var(--card));
}

.banner.trips { --tone: var(--over); }
.lamp { display: grid; flex: none; place-items: center; width: 2rem; height: 2rem; border-radius: 50%; background: var(--tone); color: var(--card); }
[role="status"] { flex: 1; }
h2 { margin: 0; font-size: 1.05rem; line-height: 1.3; }
p { margin: 0; font-size: 0.85rem; line-height: 1.3; }
.warning { display: flex; align-items: center; gap: 0.35rem; font-weight: 600; }

@media (width < 900px) {
  .banner { padding-block: 0.75rem; }
  .lamp { display: none; }
}
