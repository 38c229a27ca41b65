.problems { display: grid; gap: 0.35rem; margin: 0; padding: 0; list-style: none; outline: none; }

li {
  display: flex;
  flex-wrap: wrap;
  align-items: center;
  gap: 0.3rem 0.6rem;
  margin: 0;
  padding: 0.35rem 0.4rem 0.35rem 0.7rem;
  border-radius: 0.5rem;
  font-size: 0.85rem;
}
li.gap { --ink: var(--gap-ink); background: var(--gap-wash); }
li.overlap { --ink: var(--overlap-ink); background: var(--overlap-wash); }

.kind { color: var(--ink); font-size: 0.72rem; letter-spacing: 0.05em; text-transform: uppercase; }
.lines { display: flex; flex-wrap: wrap; gap: 0.25rem; margin-right: auto; }
