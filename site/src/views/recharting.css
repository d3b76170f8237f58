.choices { display: grid; gap: 0.35rem; max-height: 45dvh; overflow-y: auto; }

label {
  --ribbon-width: 2.5rem;
  display: flex;
  align-items: center;
  gap: 0.7rem;
  padding: 0.4rem 0.7rem;
  border: 1px solid var(--border);
  border-radius: var(--radius);
}

label:has(:checked) { border-color: var(--foreground); }
label:has(:disabled) { color: var(--muted-foreground); }
b { display: block; font-weight: 500; }
