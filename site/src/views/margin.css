.margin { padding: var(--sheet-padding) 0 0 0.75rem; }
.line { display: flex; align-items: center; height: var(--line-height); scroll-margin-block: 3rem; }

span {
  width: 100%;
  min-width: max(1.5rem, var(--digits) * 1ch + 8px);
  padding-inline: 3px;
  border-radius: 4px;
  color: var(--muted-foreground);
  font: 700 0.68rem/1rem var(--mono);
  text-align: center;
}
.owned span { background: oklch(var(--edge-tone) var(--hue)); color: var(--card); }
.faulty span { outline: 2px solid var(--overlap-color); outline-offset: -2px; color: var(--overlap-ink); }

/* This band runs across the text too. */
.current::before {
  content: "";
  position: absolute;
  z-index: 1;
  inset-inline: 0;
  height: var(--line-height);
  background: light-dark(rgb(31 63 119 / 0.09), rgb(255 255 255 / 0.1));
  pointer-events: none;
}
