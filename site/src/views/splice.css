.splice {
  --row: 1.55rem;
  display: grid;
  gap: 0.4rem;
  padding: 0.9rem 1rem;
  border-radius: var(--panel-radius);
  background: var(--sheath);
  color: var(--foreground);
  font-size: 0.8rem;
}

@media (pointer: coarse) {
  .splice { --row: 2.1rem; }
}

header, .sides { display: flex; flex-wrap: wrap; justify-content: space-between; gap: 0.25rem 1rem; }
p, ol, li { margin: 0; padding: 0; }
.shown-bundle { display: flex; align-items: center; gap: 0.5rem; }
.sides, .key { color: var(--muted-foreground); font-size: 0.75rem; }
.drawing { display: grid; grid-template-columns: auto minmax(0, 1fr) 5.8rem; gap: 0.4rem; }

.sender, .verdict { display: flex; align-items: center; gap: 2px; height: var(--row); }
b { min-width: 1.6rem; color: var(--foreground); font-variant-numeric: tabular-nums; }

.sender button {
  width: calc(var(--row) - 2px);
  height: calc(var(--row) - 2px);
  min-height: 0;
  border: 1px solid #fff3;
  border-radius: 5px;
  color: var(--muted-foreground);
  font-size: 0.7rem;
  text-align: center;
}

.sender button.tested { border-color: transparent; background: #fff2; color: var(--foreground); }
.sender button:hover { border-color: var(--tone); }
.sender button[aria-pressed="true"] { background: var(--tone); color: #000; font-weight: 700; }

.verdict { color: var(--muted-foreground); font-size: 0.75rem; }
.verdict.good, .verdict.half { color: #6fdc96; }
.verdict.faulty { color: #ff8f85; font-weight: 700; }
