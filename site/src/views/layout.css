main { min-height: 0; padding: 0; }
aside {
  display: flex;
  flex-direction: column;
  justify-content: space-between;
  height: 100%;
  overflow-y: auto;
  background: var(--card);
}

.upper { height: 45dvh; min-height: 16rem; }

/* The answer stays in sight, however far down the house is. */
.dock {
  position: sticky;
  z-index: 2;
  bottom: 0;
  max-height: 48dvh;
  overflow-y: auto;
  border-top: 1px solid var(--border);
  background: var(--card);
  box-shadow: 0 -4px 16px rgb(0 0 0 / 0.08);
}
