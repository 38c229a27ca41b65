.tidy { width: min(42rem, 100vw - 2rem); max-width: none; }
.changes { max-height: 45vh; overflow-y: auto; }
h3 { font-size: 0.95rem; }
.left-apart { max-height: 8rem; margin-top: 0.3rem; overflow-y: auto; font-size: 0.88rem; }
