.bench { display: grid; grid-template-columns: minmax(0, 1fr); align-items: start; gap: 1rem; }
.bench > div { display: grid; grid-template-columns: minmax(0, 1fr); gap: 0.6rem; }

@media (width >= 48rem) {
  .bench { grid-template-columns: 24rem minmax(0, 1fr); grid-template-rows: auto 1fr; }
  .bench > :global(.splice) { grid-area: 1 / 2 / 3; }
}

@media (width >= 72rem) {
  .bench { grid-template-columns: 24rem minmax(0, 1fr) 20rem; }
}

.last-tap { display: flex; align-items: start; justify-content: space-between; gap: 1rem; }
.last-tap :global(button) { flex: none; background: var(--card); }
.last-tap p { margin: 0.35rem 0 0 0.25rem; color: var(--muted-foreground); }
#undone { display: none; color: var(--foreground); scroll-margin-block: 2rem; }

/* With no room beside the pad for Undo's toast, its words go under the pad. */
@media (width < 48rem) {
  #undone { display: block; }
  :global(.app:has(.last-tap) .toast[data-kind="info"]) { display: none; }
}

.finished { justify-items: center; padding-block: 2.5rem; text-align: center; }
.finished > :global(svg) { width: 3rem; height: 3rem; color: var(--primary-text); }
