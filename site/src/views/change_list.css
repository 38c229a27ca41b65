.change-list { display: flex; flex-direction: column; width: min(36rem, 100vw - 2rem); max-width: none; font-size: 0.88rem; }
h2 { outline: none; }

.scroller { min-height: 0; overflow-y: auto; border-block: 1px solid var(--border); overflow-wrap: anywhere; }

/* The table would keep a width that pushes its last column off a small phone, and cut names short. */
.balances { margin-inline: 0; }
.balances :global(:is(th, td)) { padding-inline: 0; white-space: normal; }
.balances :global(table) { min-width: 0 !important; }
.others { margin: 0.4rem 0 0; }

h3 { position: sticky; z-index: 1; top: 0; margin: 0; padding-block: 0.8rem 0.3rem; background: var(--card); font-size: 0.95rem; }
ul, li { margin: 0; padding: 0; list-style: none; }

.entry {
  display: flex;
  flex-wrap: wrap;
  align-items: center;
  gap: 0.15rem 0.6rem;
  width: 100%;
  padding: 0.5rem;
  border-top: 1px solid var(--border);
  outline-offset: -2px;
  text-align: start;
  cursor: pointer;
  scroll-margin-top: 2.5rem;
}
.entry:hover { background: var(--muted); }
.count { margin-inline-start: auto; }
.fate { flex-basis: 100%; }
