.unsaved {
  display: flex;
  flex-wrap: wrap;
  align-items: center;
  gap: 0.4rem 0.75rem;
  padding: 0.5rem 1rem;
  border-bottom: 1px solid var(--overlap-color);
  background: var(--overlap-wash);
  color: var(--overlap-ink);
  font-size: 0.85rem;
}
.unsaved p { margin: 0; }
.brief { height: var(--reminder-height); margin: 0; padding-block: 0; font-weight: 600; }
