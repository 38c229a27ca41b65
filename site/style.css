@import "stet/look";

@palette { color: #1f3f77; gray: warm }

:root {
  --mono: ui-monospace, "SF Mono", "Cascadia Mono", Menlo, Consolas, "DejaVu Sans Mono", monospace;
  --ground: light-dark(#f3f0e8, #141517);
  --sign: light-dark(#1f3f77, #2b4f8f);
  --road: light-dark(#5d6168, #43474e);
  --road-paint: light-dark(#f3f0e8, #a9adb4);
  --tree: light-dark(#d9ddcd, #33372f);
  --house-ink: light-dark(#16181d, #fff);
  --gap-color: light-dark(#d97a00, #ffb23e);
  --gap-wash: light-dark(#fff6dc, #33270f);
  --gap-ink: light-dark(#854700, #ffcf80);
  --overlap-color: light-dark(#d11a2a, #ff6670);
  --overlap-wash: light-dark(#fdeceb, #3a1a1d);
  --overlap-ink: light-dark(#ab1220, #ffa3a8);

  /* The lightness and chroma that go with a district's --hue. */
  --wall-tone: 0.85 0.09;
  --edge-tone: 0.52 0.13;
}

@media (prefers-color-scheme: dark) {
  :root { --wall-tone: 0.45 0.1; --edge-tone: 0.75 0.12; }
}

.app { display: grid; grid-template: auto minmax(0, 1fr) / minmax(0, 1fr); height: 100dvh; }

/* A changed house's diamond, which is smaller and plainer than the flag of a gap or an overlap. */
.change-mark { display: inline-block; width: 0.42rem; height: 0.42rem; rotate: 45deg; background: var(--foreground); }

/* In a narrow window, the whole page scrolls. */
@media (width < 1000px) {
  .app { display: block; height: auto; }
}

/* Toasts go in the empty middle of the toolbar, where they hide nothing. */
@media (width >= 1000px) {
  .toasts { --toasts-inset: 0.25rem 20rem auto auto; }

  /* There they would cover the notice of unsaved changes. */
  .app.is-unsaved .toasts { --toasts-inset: auto 20rem 1rem auto; }
}
