.times { display: flex; flex-wrap: wrap; align-items: center; gap: 0.5rem 0.9rem; }
.times label { display: flex; align-items: center; gap: 0.35rem; margin: 0; }
.times input { width: 5.4rem; min-height: 2rem; padding-block: 0; font-variant-numeric: tabular-nums; }
.times button { margin-inline-start: auto; }

.letter {
  display: grid;
  place-items: center;
  width: 1.5rem;
  height: 1.5rem;
  border-radius: 6px;
  background: var(--foreground);
  color: var(--background);
  font-weight: 700;
}

.why h2 { color: var(--hue); font-size: 1.5rem; }
.explanation { line-height: 1.5; overflow-wrap: anywhere; }
.key { color: var(--muted-foreground); font-size: 0.78rem; }

/* Room for the usual explanation, so that the table stays still while a cursor is dragged. */
@media (width >= 70rem) { .explanation { min-height: 6lh; } }
