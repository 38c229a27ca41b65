.streets { height: 100%; overflow-y: auto; padding: 1rem; background: var(--ground); }

.street {
  display: grid;
  gap: 0.85rem;
  margin-bottom: 1rem;
  padding: 0.9rem 1rem 1rem;
  border: 1px solid var(--border);
  border-radius: 0.75rem;
  background: var(--card);
}
.street header { display: flex; flex-wrap: wrap; align-items: center; gap: 0.4rem 0.75rem; font-size: 0.85rem; }

/* An enamel street sign. */
.street h2 {
  margin: 0;
  padding: 0.3rem 0.8rem;
  border-radius: 0.4rem;
  outline: 1.5px solid #fff;
  outline-offset: -4px;
  background: var(--sign);
  color: #fff;
  font-size: 0.85rem;
  font-weight: 700;
  letter-spacing: 0.07em;
  text-transform: uppercase;
  overflow-wrap: anywhere;
}

@media (width < 1000px) {
  .streets { height: auto; overflow: visible; padding: 0.6rem; }
}
