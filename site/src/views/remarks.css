.reminder, .remarks { flex: none; margin: 0; border-top: 1px solid var(--border); font-size: 0.82rem; }
.reminder { padding: 0.7rem 1rem; }
.remarks { max-height: 30%; padding: 0.3rem; overflow-y: auto; list-style: none; }

li { margin: 0; }
li.fault { color: var(--overlap-ink); }
.more { padding: 0.35rem 0.6rem; }

button {
  display: flex;
  align-items: flex-start;
  justify-content: flex-start;
  gap: 0.5rem;
  width: 100%;
  padding: 0.35rem 0.6rem;
  border-radius: 0.4rem;
  text-align: start;
  overflow-wrap: anywhere;
  cursor: pointer;
}
button:hover { background: var(--muted); }
button :global(svg) { flex: none; margin-top: 0.1rem; }
