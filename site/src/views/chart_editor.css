.color-row { display: grid; align-content: start; gap: 0.6rem; }
.color { --swatch-width: 2.5rem; display: flex; flex: 1; align-items: center; gap: 0.7rem; }
.color b { flex: 1; font-weight: 500; }
