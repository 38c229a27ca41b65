.finder, .invitation { display: grid; gap: 0.6rem; }
.finder { padding: 1rem; }
label { font-size: 0.95rem; font-weight: 650; }
p { margin: 0; font-size: 0.85rem; }

.field { position: relative; }
.field :global(input) { width: 100%; padding-right: 2.4rem; }
.field > button { position: absolute; top: 0; right: 0; }
.field > button:disabled { visibility: hidden; }

.samples { display: flex; flex-wrap: wrap; gap: 0.35rem; }

@media (width < 1000px) {
  .finder { gap: 0.4rem; padding-block: 0.6rem; }
  .invitation { display: none; }
}
