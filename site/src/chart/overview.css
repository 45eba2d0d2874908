.overview { position: relative; height: 1.6rem; margin: 0 var(--overhang) 0 var(--gutter); touch-action: pan-y; }
.overview.zoomed { cursor: grab; }
svg { position: absolute; inset: 0; width: 100%; height: 100%; }
path { fill: var(--muted-foreground); opacity: 0.4; }

.window {
  position: absolute;
  inset-block: 0;
  min-width: 3px;
  border: 1px solid var(--grid);
  border-radius: 4px;
}

.zoomed .window { border-color: var(--foreground); background: var(--grid); }
