.summary { display: grid; gap: 0.6rem; padding: 1rem; border-top: 1px solid var(--border); font-size: 0.88rem; }
h2 { margin: 0; font-size: 0.95rem; font-weight: 650; }
p { margin: 0; }
.unreadable { color: var(--overlap-ink); }

.shares { display: flex; gap: 1px; height: 0.7rem; overflow: hidden; border-radius: 0.35rem; }
.shares:empty { display: none; }
.shares div { background: oklch(0.66 0.14 var(--hue)); transition: flex-grow 200ms; }
.shares .overlap, .shares .gap { min-width: 6px; }
.shares .overlap, .overlap .name::before { background: var(--overlap-color); }
.shares .gap, .gap .name::before { background: var(--gap-color); }

.legend { display: grid; gap: 0.3rem; margin: 0; padding: 0; list-style: none; font-variant-numeric: tabular-nums; }
.districts { gap: 0; max-height: 24vh; overflow-y: auto; }

/* The last column is for a district's button, and every row has it so that the counts line up. */
.legend li { display: grid; grid-template-columns: minmax(0, 1fr) auto 2.25rem; align-items: center; gap: 0.5rem; margin: 0; }

/* The list scrolls, which would cut off a ring around the button. */
.districts button { justify-self: end; outline-offset: -2px; }
.legend .overlap { color: var(--overlap-ink); font-weight: 600; }
.legend .gap { color: var(--gap-ink); font-weight: 600; }
.legend .none { color: var(--muted-foreground); font-weight: 400; }
.name::before { content: ""; display: inline-block; width: 0.7em; height: 0.7em; margin-right: 0.35em; border-radius: 50%; }
.none .name::before { background: var(--border); }
