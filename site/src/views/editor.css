.editor {
  display: flex;
  flex-direction: column;
  align-items: stretch;
  gap: 0;
  height: 100%;
  min-width: 0;
  padding: 0;
  border: 0;
  border-radius: 0;
  background: var(--card);
}
.editor:global(.dropping) { outline: 2px dashed var(--primary); outline-offset: -6px; }

header { display: flex; align-items: center; padding-inline: 0.75rem 0.4rem; box-shadow: inset 0 -1px var(--border); }
header :global([role="tablist"]) { flex: 1; min-width: 0; }

.sheet { flex: 1; min-height: 0; overflow-y: auto; container-type: size; padding: 0; margin: 0; }

/* The field grows with its text and the sheet scrolls, which keeps the margin beside its lines. */
.ruled {
  --line-height: 20px;
  --sheet-padding: 8px;
  --code-max-height: none;
  --code-min-height: 100cqh;
  position: relative;
  display: grid;
  grid-template-columns: auto minmax(0, 1fr);
  min-height: 100%;
}
.ruled > :global(:last-child) { border: 0; border-radius: 0; outline: 0; box-shadow: none; background: none; }
.ruled > :global(:last-child), .ruled > :global(:last-child *) { line-height: var(--line-height); }

/* The caret and the current line's band show the focus, so the field needs no ring. */
.ruled > :global(:last-child *), .ruled > :global(:last-child)::after { outline: 0; box-shadow: none; }
