.app { --gutter: max(0.75rem, 50vw - 44rem, 1.5vw); }
main { padding: 1rem var(--gutter) 2rem; }

/* The bar is edged with the five ring colors. */
.masthead {
  display: flex;
  flex-wrap: wrap;
  align-items: center;
  gap: 0.25rem 1.5rem;
  padding: 0.5rem var(--gutter);
  border-bottom: 4px solid;
  border-image: linear-gradient(90deg, #1f6fd6 20%, #f58220 0 40%, #1f9d4d 0 60%, #86522b 0 80%, #8793a0 0) 1;
  background: var(--sheath);
  color: var(--foreground);
}

h1 { display: flex; align-items: center; gap: 0.5rem; margin: 0; font-size: 1.1rem; }
h1 :global(svg) { color: var(--tone); }

.screens { margin: 0; border: 0; box-shadow: none; }
.tools { display: flex; align-items: center; gap: 0.4rem; min-height: 2.25rem; margin-inline-start: auto; }

.tools :global(button:not(.ghost, .practicing)) { background: #ffffff1a; }
.practicing { background: var(--tone); color: #000; }

.count {
  margin-inline-start: 0.3rem;
  padding-inline: 0.4rem;
  border-radius: 1rem;
  background: var(--tone);
  color: #000;
  font-size: 0.75rem;
  font-weight: 700;
}

@media (width < 48rem) {
  .masthead { gap: 0 0.5rem; padding-block: 0.25rem; }
  .screens { order: 1; width: 100%; justify-content: space-between; }
  h1 { flex: 1 1 0; gap: 0.35rem; font-size: 0.9rem; line-height: 1.05; }
  .tools { gap: 0.2rem; }
  .tools :global(button) { padding-inline: 0.5rem; font-size: 0.8rem; }
  main { padding-top: 0.6rem; }
}

main > .alert { margin-bottom: 1rem; }
