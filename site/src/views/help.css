.help { width: min(46rem, 100vw - 2rem); max-width: none; font-size: 0.88rem; }
h2 { outline: none; }
h3 { font-size: 0.95rem; }
h3 + * { margin-top: 0.4rem; }

.examples { display: grid; grid-template-columns: 18rem 1fr; gap: 0.4rem 1rem; align-items: baseline; }
dt, dd { margin: 0; }

@media (width < 40rem) {
  .examples { grid-template-columns: 1fr; gap: 0.15rem; }
  dd { margin-bottom: 0.4rem; }
}
