p { font-size: 0.875rem; }

.finding {
  display: grid;
  grid-template-columns: 1fr auto;
  align-items: start;
  gap: 0 0.5rem;
  padding-top: 0.55rem;
  border-top: 1px solid var(--border);
  border-radius: 0;
  font-size: 0.875rem;
  text-align: start;
}

.finding:hover strong { text-decoration: underline; }
.finding small { grid-column: 1 / -1; }
