.answer { font-size: 1.1rem; font-weight: 650; }
.chart { display: grid; align-items: center; gap: 0.35rem; }
.chart small { overflow: hidden; text-align: center; text-overflow: ellipsis; white-space: nowrap; }

.chart button {
  --wire-thickness: 0.6rem;
  flex-direction: column;
  align-items: stretch;
  gap: 0.2rem;
  min-width: 0;
  height: auto;
  padding: 0.3rem 8% 0.55rem;
}

.chart button[aria-pressed="true"] { box-shadow: inset 0 0 0 2px var(--foreground); }
