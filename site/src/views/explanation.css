.explanation { display: grid; gap: 0.75rem; font-size: 0.88rem; }
p, h3, ul, li { margin: 0; }

.verdict {
  padding: 0.75rem 0.9rem;
  border-radius: 0.6rem;
  scroll-margin-block: 5rem 0.5rem;
  background: oklch(var(--wall-tone) var(--hue) / 0.55);
  overflow-wrap: anywhere;
}
.verdict h3 { font-size: 1.15rem; }
.verdict p { font-size: 0.95rem; }
.verdict .was { margin-top: 0.3rem; font-size: 0.88rem; }
.verdict.gap { background: var(--gap-wash); color: var(--gap-ink); }
.verdict.overlap { background: var(--overlap-wash); color: var(--overlap-ink); }
.verdict.unknown { background: var(--muted); color: inherit; }

.caution { color: var(--overlap-ink); }

.reasons { display: grid; gap: 0.5rem; padding: 0; list-style: none; }
.reasons li { display: flex; align-items: baseline; gap: 0.5rem; }
.reasons li > :global(button) { flex: none; }
