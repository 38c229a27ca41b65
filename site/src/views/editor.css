.editor { display: flex; flex-direction: column; height: 100%; min-width: 0; background: var(--card); }
.editor :global([role="tablist"]) { flex: none; padding-inline: 0.75rem; }
.sheet { flex: 1; min-height: 0; overflow-y: auto; padding: 0; margin: 0; }
