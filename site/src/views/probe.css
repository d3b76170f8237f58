.probe {
  gap: 0.3rem;
  padding-block: 0.5rem;
  border: 1px dashed #c99400;
  background: color-mix(in srgb, var(--tone) 20%, var(--card));
}

header { display: flex; align-items: center; justify-content: space-between; }
button { background: var(--tone); color: #000; }
.heard { display: flex; align-items: center; gap: 1rem; min-height: 2.3rem; }
p { --ribbon-width: 100%; display: grid; flex: 1; gap: 0.2rem; font-size: 0.85rem; font-weight: 600; }
