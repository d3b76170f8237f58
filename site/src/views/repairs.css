h3.eyebrow { margin-top: 1.25rem; padding-bottom: 0.35rem; border-bottom: 2px solid var(--foreground); }
h4 { display: flex; flex-wrap: wrap; align-items: center; gap: 0 0.6rem; margin: 0; font-size: 1rem; }
ol, .spares { padding: 0; list-style: none; outline: none; }

.repair {
  display: grid;
  grid-template-columns: auto minmax(0, 1fr) auto;
  align-items: start;
  gap: 0.5rem 0.9rem;
  margin: 0;
  padding-block: 0.7rem;
  counter-increment: repair;
  break-inside: avoid;
}

.repair + .repair { border-top: 1px solid var(--border); }

.repair::before {
  content: counter(repair);
  min-width: 1.6rem;
  border: 1.5px solid;
  border-radius: 1rem;
  font-size: 0.85rem;
  font-weight: 700;
  line-height: 1.45rem;
  text-align: center;
}

@media screen and (width < 40rem) {
  .repair { grid-template-columns: auto minmax(0, 1fr); }
  .repair .row { grid-column: 2; }
}

.outages { display: grid; gap: 0.5rem; padding: 0; }
.outages li { display: flex; align-items: center; justify-content: space-between; gap: 0.9rem; margin: 0; }
.outages :global(button) { flex: none; }
.move-all { justify-self: end; }

.spares { display: grid; grid-template-columns: repeat(auto-fill, minmax(9.5rem, 1fr)); gap: 0.2rem 0.4rem; }
.spares li { --ribbon-width: 1.4rem; display: flex; align-items: center; gap: 0.35rem; margin: 0; font-size: 0.8rem; }
.spares b { min-width: 1.5rem; text-align: end; }
