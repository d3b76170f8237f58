.pad { touch-action: manipulation; }
[role="group"] { display: grid; gap: 0.35rem; }
h3 { margin: 0; color: var(--muted-foreground); font-size: 0.8rem; font-weight: 500; }
.hint { margin-block: -0.35rem -0.15rem; color: var(--muted-foreground); font-size: 0.75rem; }

button { height: auto; min-width: 0; }
button[aria-pressed="true"] { border-color: var(--foreground); box-shadow: inset 0 0 0 1.5px var(--foreground); }
small { color: inherit; font-size: 0.72rem; font-weight: 400; }

.binders { display: grid; grid-template-columns: repeat(auto-fit, minmax(3.2rem, 1fr)); gap: 0.35rem; }
.binders button { --ribbon-width: min(2.5rem, 45%); min-height: 2.5rem; padding: 0 0.25rem; gap: 0.3rem; }

.quick { display: grid; grid-template-columns: 3fr 2fr; gap: 0.35rem; }
.quick button { flex-direction: column; gap: 0; min-height: 3.6rem; font-size: 1.05rem; }
.quick span { display: flex; align-items: center; gap: 0.4rem; font-weight: 650; }

.keys { display: grid; grid-auto-flow: column; grid-auto-columns: minmax(0, 1fr); gap: 0.35rem; }

.keys button {
  --swatch-width: 100%;
  flex-direction: column;
  align-items: stretch;
  gap: 0.2rem;
  padding: 0.35rem 0.35rem 0.25rem;
  font-size: 0.8rem;
  line-height: 1.15;
}

.keys span { overflow: hidden; text-overflow: ellipsis; }
.stripes { min-height: 4.1rem; outline: none; }

.stripes p {
  display: grid;
  place-content: center;
  margin: 0;
  padding: 0.5rem;
  border: 1px dashed var(--input);
  border-radius: var(--radius);
  color: var(--muted-foreground);
  font-size: 0.8rem;
}
