@import "stet/look";

@palette { color: #c2571a; gray: warm; buttons: ink }

:root {
  --radius: 8px;
  --panel-radius: 14px;
  --ground: #f1ede5;
  --sheath: #22272c;
  --tone: #ffc53d;
  --rim: #0005;
}

@media screen {
  html, body { background: var(--ground); }
}

@media screen and (prefers-color-scheme: dark) {
  :root { --ground: #100f0e; --rim: #fff6; }
}

.panel {
  display: grid;
  grid-template-columns: minmax(0, 1fr);
  align-content: start;
  gap: 0.65rem;
  padding: 0.9rem 1rem 1rem;
  border: 1px solid var(--border);
  border-radius: var(--panel-radius);
  background: var(--card);
}

:where(.panel) :where(h2, h3, p, ul, ol, dl) { margin: 0; }

.eyebrow {
  display: flex;
  align-items: center;
  gap: 0.45rem;
  margin: 0;
  font-size: 0.75rem;
  font-weight: 700;
  letter-spacing: 0.08em;
  text-transform: uppercase;
}

/* A panel that's read from top to bottom. */
.sheet {
  max-width: 60rem;
  margin-inline: auto;
  padding: clamp(1rem, 3vw, 2rem);
  background: var(--background);
  overflow-wrap: anywhere;
}

.sheet + .sheet { margin-top: 1rem; }
.sheet > header { display: flex; flex-wrap: wrap; align-items: start; justify-content: space-between; gap: 0.75rem; }
.sheet h2 { font-size: 1.35rem; }

@media print {
  .screen-only { display: none !important; }
  .sheet { display: block; padding: 0; border: 0; }
  .sheet > * { margin-bottom: 0.5rem; }
}

.inline-form { display: flex; flex-flow: row wrap; align-items: end; gap: 0.5rem; max-width: none; }
.inline-form > label { flex: 1 1 8rem; min-width: 0; }
.inline-form > button { align-self: end; }
.inline-form > .alert { width: 100%; }

/* A question that names many moves sets them apart, and keeps its buttons in sight. */
dialog.confirm p { max-height: 50dvh; overflow-y: auto; white-space: pre-line; }
