.finder { display: grid; gap: 0.6rem; padding: 1rem; }
label { font-size: 0.95rem; font-weight: 650; }
p { margin: 0; font-size: 0.85rem; }
.finder :global(input) { width: 100%; }
