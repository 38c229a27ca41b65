.change-count { padding-top: 0.6rem; border-top: 1px solid var(--border); }
