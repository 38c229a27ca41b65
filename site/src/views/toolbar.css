.toolbar {
  display: flex;
  align-items: center;
  gap: 0.4rem;
  padding: 0.5rem 1rem;
  border-bottom: 1px solid var(--border);
  background: var(--card);
}
h1 { display: flex; align-items: center; gap: 0.5rem; margin: 0 auto 0 0; font-size: 1.1rem; white-space: nowrap; }
h1 :global(svg) { color: var(--primary-text); }

@media (width < 30rem) {
  .toolbar { gap: 0; padding-inline: 0.6rem; }
  h1 { font-size: 0.95rem; white-space: normal; }
  h1 :global(svg), .primary :global(svg) { display: none; }
}
