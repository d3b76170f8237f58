.bench { display: grid; grid-template-columns: minmax(0, 1fr); align-items: start; gap: 1rem; }
.bench > div { display: grid; grid-template-columns: minmax(0, 1fr); gap: 0.6rem; }

@media (width >= 48rem) {
  .bench { grid-template-columns: 24rem minmax(0, 1fr); grid-template-rows: auto 1fr; }
  .bench > :global(.splice) { grid-area: 1 / 2 / 3; }
}

@media (width >= 72rem) {
  .bench { grid-template-columns: 24rem minmax(0, 1fr) 20rem; }
}

.last-tap { display: flex; align-items: center; justify-content: space-between; gap: 1rem; }
.last-tap :global(button) { flex: none; background: var(--card); }
.last-tap p { margin: 0 0 0 0.25rem; color: var(--muted-foreground); }

.finished { justify-items: center; padding-block: 2.5rem; text-align: center; }
.finished > :global(svg) { width: 3rem; height: 3rem; color: var(--primary-text); }
