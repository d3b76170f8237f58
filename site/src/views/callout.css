.callout {
  display: grid;
  gap: 0.35rem;
  padding: 0.9rem 1rem;
  border-radius: var(--panel-radius);
  background: var(--sheath);
  color: var(--foreground);
  scroll-margin: 0.75rem;
}

h2 { color: var(--tone); }
p { margin: 0; }

.called { display: grid; grid-template-columns: 1fr auto; align-items: center; gap: 0.5rem; }
.called-wire { font-size: 1.75rem; font-weight: 750; line-height: 1.1; letter-spacing: -0.02em; }
.called-bundle { display: flex; align-items: center; gap: 0.5rem; font-weight: 600; line-height: 1.15; }
.called-bundle small { display: block; font-weight: 400; }

.called-colors {
  --wire-thickness: 1.6rem;
  display: grid;
  gap: 0.4rem;
  grid-column: 1 / -1;
  font-size: 1.1rem;
  font-weight: 600;
}

/* There's always room for two lines, so that the pad below doesn't move under a finger. */
.reason { min-height: 2lh; color: var(--muted-foreground); font-size: 0.875rem; line-height: 1.35; }
