.guide {
  position: absolute;
  top: 1.4rem;
  bottom: 1.5rem;
  border-left: 1px dotted var(--muted-foreground);
  pointer-events: none;
}

.readout {
  position: absolute;
  top: 0.4rem;
  left: 0.75rem;
  z-index: 1;
  display: grid;
  width: max-content;
  max-width: min(20rem, 40vw);
  padding: 0.5rem 0.7rem;
  border: 1px solid var(--grid);
  border-radius: 8px;
  background: color-mix(in srgb, var(--sky) 88%, white);
  box-shadow: 0 6px 20px #0006;
  font-size: 0.8rem;
}

.late .readout { left: auto; right: 0.75rem; }
b { color: var(--hue, inherit); }
