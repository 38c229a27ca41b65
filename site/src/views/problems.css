.problems { display: grid; gap: 0.35rem; margin: 0; padding: 0; list-style: none; outline: none; }

li {
  display: flex;
  align-items: center;
  gap: 0.6rem;
  margin: 0;
  padding: 0.35rem 0.4rem 0.35rem 0.7rem;
  border-radius: 0.5rem;
  font-size: 0.85rem;
}
li.gap { --ink: var(--gap-ink); background: var(--gap-wash); }
li.overlap { --ink: var(--overlap-ink); background: var(--overlap-wash); }

.account { display: flex; flex: 1; flex-wrap: wrap; align-items: center; gap: 0.2rem 0.6rem; overflow-wrap: anywhere; }
.kind { color: var(--ink); font-size: 0.72rem; letter-spacing: 0.05em; text-transform: uppercase; }
.lines { display: flex; flex-wrap: wrap; gap: 0.25rem; }
