main { min-height: 0; padding: 0; }
aside {
  display: flex;
  flex-direction: column;
  justify-content: space-between;
  height: 100%;
  overflow-y: auto;
  background: var(--card);
}

.upper { height: 45dvh; min-height: 16rem; }

/* The answer stays in sight, however far down the house is. */
.dock {
  position: sticky;
  z-index: 2;
  bottom: 0;
  display: grid;
  grid-template: auto minmax(0, 1fr) / minmax(0, 1fr);
  max-height: var(--dock-height);
  border-top: 1px solid var(--border);
  background: var(--card);
  box-shadow: 0 -4px 16px rgb(0 0 0 / 0.08);
}
.finding { grid-row: 2; overflow-y: auto; }

/* Whatever is scrolled into view stops clear of the dock, at its tallest. */
:global(html):has(.dock) { --dock-height: 48dvh; scroll-padding-bottom: var(--dock-height); }

/* The reminder of unsaved changes takes none of the answer's room. */
:global(html):has(.dock > p) { --reminder-height: 1.5rem; --dock-height: calc(48dvh + var(--reminder-height)); }

/* A caret in the dock can't be scrolled clear of it, yet the browser would try at every key. So
   while the focus is there, the page has no padding, and the chosen house keeps clear by a margin. */
:global(html):has(.dock:focus-within) { --dock-margin: var(--dock-height); scroll-padding-bottom: 0; }
