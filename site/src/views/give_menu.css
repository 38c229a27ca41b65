.give { flex: none; border: 1px solid var(--border); background: var(--card); }
