/* The columns wrap like words, so a long street takes several rows and nothing scrolls sideways. */
.strip {
  display: grid;
  grid-template-columns: repeat(auto-fill, minmax(calc(var(--label-size) * 0.45rem + 0.8rem), 1fr));
  row-gap: 1.1rem;
}

.stretches { display: flex; flex-wrap: wrap; gap: 0.3rem; }

.kerb { display: flex; flex-direction: column; gap: 3px; }
.kerb.odd { flex-direction: column-reverse; }

.road {
  height: 1rem;
  margin-block: 2px 3px;
  background:
    linear-gradient(90deg, transparent 25%, var(--road-paint) 25% 75%, transparent 75%) center / 100% 1.5px no-repeat,
    var(--road);
}
.column:first-child .road { border-radius: 0.5rem 0 0 0.5rem; }
.column:last-child .road { border-radius: 0 0.5rem 0.5rem 0; }

.house, .vacant { height: 2.1rem; min-height: 0; margin-inline: 2px; }

/* ::before is the house's outline, and ::after is its wall, a little way inside that. */
.house {
  --outline: oklch(var(--edge-tone) var(--hue));
  --wall: oklch(var(--wall-tone) var(--hue));
  --thickness: 1px;
  position: relative;
  isolation: isolate;
  display: block;
  width: auto;
  padding: 0.65rem 0 0;
  border-radius: 3px;
  background: none;
  color: var(--house-ink);
  font-size: 0.72rem;
  font-weight: 600;
  font-variant-numeric: tabular-nums;
  text-align: center;
  cursor: pointer;
  transition: translate 120ms, opacity 120ms;
}
.house::before, .house::after {
  content: "";
  position: absolute;
  z-index: -1;
  clip-path: polygon(50% 0, 100% 30%, 100% 100%, 0 100%, 0 30%);
}
.house::before { inset: 0; background: var(--outline); }
.house::after { inset: calc(var(--thickness) * 1.2) var(--thickness) var(--thickness); background: var(--wall); }
.house.chosen {
  z-index: 1;
  outline: 2px solid var(--foreground);
  outline-offset: 1px;
  scroll-margin: 4rem 4rem calc(4rem + var(--dock-margin, 0px));
}
.house:hover { translate: 0 -2px; }

.house.gap {
  --outline: var(--gap-color);
  --wall: var(--gap-wash);
  --thickness: 2.5px;
  color: var(--gap-ink);
  font-weight: 800;
}
.house.overlap {
  --outline: var(--overlap-color);
  --wall: repeating-linear-gradient(
    135deg,
    oklch(var(--wall-tone) var(--hue)) 0 5px,
    oklch(var(--wall-tone) var(--second-hue)) 5px 10px
  );
  --thickness: 3px;
  font-weight: 800;
}

/* The flag tells a gap from an overlap without relying on color. */
.flag {
  position: absolute;
  top: -0.1rem;
  right: -0.15rem;
  width: 0.85rem;
  border-radius: 50%;
  outline: 1.5px solid var(--card);
  background: var(--outline);
  color: var(--card);
  font-size: 0.62rem;
  line-height: 0.85rem;
}

.gap .flag::before { content: "?"; }
.overlap .flag::before { content: "!"; }

.change-mark { position: absolute; top: 0.15rem; left: 0.1rem; outline: 1.5px solid var(--card); }

/* A tree stands where there's no house. */
.vacant {
  background:
    radial-gradient(circle, var(--tree) 0.42rem, transparent 0.46rem) center 0.65rem / 1rem 1rem no-repeat,
    linear-gradient(var(--tree), var(--tree)) center bottom / 2px 0.7rem no-repeat;
}

.lane { height: 0.85rem; }
.bar {
  --ink: oklch(var(--edge-tone) var(--hue));
  display: flex;
  background: linear-gradient(var(--ink), var(--ink)) center / 100% 3px no-repeat;
  cursor: pointer;

  /* Pieces overlap a little, or a seam would show between them. */
  margin-right: -0.5px;
}
.bar.hole {
  background-image: repeating-linear-gradient(90deg, transparent 0 4px, var(--ink) 4px 6px);
  background-size: 100% 2px;
}
.bar.current { background-color: color-mix(in oklab, var(--ink) 28%, var(--card)); }
.bar.first { margin-left: 2px; }
.bar.last { margin-right: 2px; }
.bar.last::after { content: ""; width: 3px; margin: 2px 0 2px auto; border-radius: 2px; background: var(--ink); }
.bar span {
  min-width: 1.05rem;
  padding-inline: 3px;
  border-radius: 4px;
  background: var(--ink);
  color: var(--card);
  font: 700 0.62rem/0.85rem var(--mono);
  text-align: center;
}
