.chart {
  --sky: light-dark(#fff, #0d1330);
  --gold: light-dark(#8a6100, #ffd469);
  --grid: light-dark(#0002, #ffffff17);
  --gutter: 3.6rem;
  /* The last label on the axis, and cursor B's tab, reach past the right of the plot. */
  --overhang: 1rem;

  display: flex;
  flex-direction: column;
  gap: 0.6rem;
  min-width: 0;
  padding: 0.9rem 1rem;
  border: 1px solid var(--grid);
  border-radius: 14px;
  background: linear-gradient(var(--sky), light-dark(#fff, #161c42));
  color: var(--foreground);
  print-color-adjust: exact;
}

.toolbar { display: flex; flex-wrap: wrap; align-items: center; gap: 0.5rem 1rem; }
.segmented { background: var(--grid); }
.segmented [aria-pressed="true"] { background: var(--foreground); color: var(--sky); }
.pair { display: flex; align-items: center; gap: 0.5rem; min-width: 0; color: var(--muted-foreground); }

.pair select {
  width: auto;
  min-width: 0;
  max-width: 11rem;
  min-height: 2rem;
  padding-block: 0;
  background-color: var(--sky);
  color: var(--hue);
  font-weight: 600;
}

.zoom { display: flex; align-items: center; gap: 0.15rem; margin-inline-start: auto; }

.legend {
  display: flex;
  flex-wrap: wrap;
  gap: 0.2rem 1.1rem;
  margin: 0;
  padding: 0;
  list-style: none;
  color: var(--muted-foreground);
  font-size: 0.78rem;
}

.legend li { display: flex; align-items: center; gap: 0.45rem; margin: 0; }
.swatch { width: 1rem; height: 0.7rem; }
.swatch.zone { border: 1px solid var(--gold); background: color-mix(in srgb, var(--gold) 20%, transparent); }
.swatch.unknown { background: repeating-linear-gradient(135deg, currentColor 0 2px, transparent 2px 4px); }
.swatch.diamond { width: 8px; height: 8px; rotate: 45deg; border: 1.5px solid var(--foreground); }

.help { display: grid; gap: 0.5rem; }
.help p { margin: 0; }

@media (width < 44rem) {
  .chart { --gutter: 3.1rem; padding-inline: 0.5rem 1rem; }
  .toolbar { column-gap: 0.25rem; }
  .zoom { gap: 0; }
  .pair { order: 1; }
}
