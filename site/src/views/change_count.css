.change-count { margin: 0; padding-top: 0.6rem; border-top: 1px solid var(--border); }
