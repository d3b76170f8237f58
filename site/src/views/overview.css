label { font-size: 0.875rem; }
progress { width: 100%; }

.bundles { display: grid; grid-template-columns: repeat(auto-fill, minmax(8rem, 1fr)); gap: 0.4rem; }
.bundles.many { grid-template-columns: repeat(auto-fill, minmax(3.9rem, 1fr)); }
.many .dot { font-size: 0; }

.tile {
  display: grid;
  grid-template-columns: minmax(0, 1fr);
  align-content: start;
  gap: 0.25rem;
  padding: 0.35rem;
  border: 1px solid var(--border);
  border-radius: var(--radius);
}

.tile[aria-pressed="true"] { border-color: var(--foreground); box-shadow: inset 0 0 0 1px var(--foreground); }
.caption { display: flex; align-items: center; gap: 0.3rem; font-size: 0.75rem; font-weight: 600; }
.dots { display: grid; gap: 2px; }

/* Each status has its own shape, so that it doesn't depend on telling red from green. */
.dot {
  display: grid;
  place-content: center;
  min-width: 0;
  aspect-ratio: 1;
  border-radius: 50%;
  font-size: 0.65rem;
  line-height: 1;
}

.good { background: #1c8546; color: #fff; }
.faulty { border-radius: 2px; background: #d0342c; color: #fff; }
.half { background: linear-gradient(#3fae6a 50%, var(--border) 0); }
.untested { box-shadow: inset 0 0 0 1px var(--rim); color: var(--muted-foreground); }
.written_off { border-radius: 0; background: linear-gradient(to top right, var(--border) 45%, var(--muted-foreground) 0 55%, var(--border) 0); }

.tally { display: grid; grid-template-columns: 1fr 1fr; gap: 0.1rem; padding: 0; font-size: 0.85rem; }
.tally li { display: flex; align-items: center; gap: 0.4rem; margin: 0; }
.tally .dot { width: 0.75rem; }
