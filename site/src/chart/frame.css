.frame {
  position: relative;
  isolation: isolate;
  flex: 1;
  display: flex;
  flex-direction: column;
  margin: 0 var(--overhang) 0 var(--gutter);
  padding-top: 1.4rem;
  font-size: 0.75rem;
  font-variant-numeric: tabular-nums;
  cursor: crosshair;
  user-select: none;
  /* A finger can still scroll the page up and down. */
  touch-action: pan-y;
}

.pickable { cursor: pointer; }
