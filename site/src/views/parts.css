.line-link {
  display: inline-block;
  width: auto;
  min-height: 0;
  padding: 0.15rem 0.4rem;
  border-radius: 5px;
  background: oklch(var(--edge-tone) var(--hue));
  color: var(--card);
  font: 700 0.72rem/1.1rem var(--mono);
  white-space: nowrap;
  cursor: pointer;
}
.line-link.neutral { background: var(--muted-foreground); }
.line-link:hover { text-decoration: underline; }

.district { font-weight: 600; overflow-wrap: anywhere; }
.district::before {
  content: "";
  display: inline-block;
  width: 0.7em;
  height: 0.8em;
  margin-right: 0.35em;
  background: oklch(0.66 0.14 var(--hue));
  clip-path: polygon(50% 0, 100% 35%, 100% 100%, 0 100%, 0 35%);
}
