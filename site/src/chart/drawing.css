.plot, .leaders, .batches, .axis { position: relative; }
svg { position: absolute; inset: 0; width: 100%; height: 100%; max-width: none; }
path { vector-effect: non-scaling-stroke; }

.plot { flex: 1; min-height: clamp(13rem, 31vh, 30rem); }

.level { position: absolute; inset-inline: 0; border-top: 1px solid var(--grid); }
.level.even { border-color: var(--muted-foreground); }

.level span, .lane-name {
  position: absolute;
  right: calc(100% + 0.5rem);
  translate: 0 -50%;
  color: var(--hue, var(--muted-foreground));
}

.lane-name { top: 50%; }

.above { clip-path: url(#above-even); }
.below { clip-path: url(#below-even); }
.line { fill: none; stroke: var(--hue); stroke-width: 2; stroke-linejoin: round; }
.area { fill: var(--hue); opacity: 0.17; }
.zone { fill: var(--gold); fill-opacity: 0.14; stroke: var(--gold); stroke-opacity: 0.55; }

/* The cursors pass behind these labels, and can still be grabbed there. */
.side, .call span { z-index: 1; pointer-events: none; }

.side {
  position: absolute;
  left: 0.25rem;
  padding-inline: 0.25rem;
  border-radius: 4px;
  background: var(--sky);
  color: var(--hue);
  font-weight: 600;
}

.side.top { top: 0.2rem; }
.side.bottom { bottom: 0.2rem; }

.correction {
  position: absolute;
  width: 9px;
  height: 9px;
  translate: -50% -50%;
  rotate: 45deg;
  border: 1.5px solid var(--foreground);
  background: var(--sky);
}

.call { position: absolute; inset-block: 0; margin-left: -1px; border-left: 2px solid var(--gold); }

.call span {
  position: absolute;
  right: 0;
  bottom: 0.6rem;
  padding: 0.15rem 0.5rem;
  border-radius: 4px 0 0 4px;
  background: var(--gold);
  color: var(--sky);
  white-space: nowrap;
}

.call.early span { right: auto; left: 0; border-radius: 0 4px 4px 0; }
.call.high span { bottom: auto; top: 0.6rem; }

.leaders { height: 1.35rem; margin-block: 0.4rem; }

.band {
  position: absolute;
  inset-block: 0;
  display: grid;
  place-content: center;
  container-type: inline-size;
  overflow: hidden;
  background: color-mix(in srgb, var(--hue) 32%, transparent);
  white-space: nowrap;
}

.band.unknown {
  background: repeating-linear-gradient(135deg, color-mix(in srgb, var(--hue) 34%, transparent) 0 4px, transparent 4px 8px);
}

.band.beyond { background: var(--hue); box-shadow: inset 2px 0 var(--gold); color: var(--sky); font-weight: 600; }

.batches { height: 5.25rem; background: linear-gradient(var(--grid) 0 0) center / 100% 1px no-repeat; }
.bars { fill: var(--hue); }
.corrected { fill: none; stroke: var(--foreground); stroke-width: 1.5; }

.bar-label {
  position: absolute;
  bottom: 53%;
  display: grid;
  justify-content: center;
  container-type: inline-size;
  line-height: 1.2;
  text-align: center;
  white-space: nowrap;
}

.bar-label.under { bottom: auto; top: 53%; }
.bar-label span { max-width: 110cqw; overflow: hidden; text-overflow: ellipsis; font-size: 0.68rem; }
.bar-label b { color: var(--hue); }

.axis { height: 1.5rem; border-top: 1px solid var(--grid); color: var(--muted-foreground); }
.axis span { position: absolute; top: 0.3rem; translate: -50%; white-space: nowrap; }
.axis span::before { content: ""; position: absolute; left: 50%; top: -0.3rem; height: 4px; border-left: 1px solid; }

/* A band or a bar that's too narrow for its words goes without them. */
@container (width < 11rem) { .state { display: none; } }
@container (width < 19rem) { .unknown .state { display: none; } }
@container (width < 3.5rem) { .band > span { display: none; } }
@container (width < 1.9rem) { .bar-label > * { display: none; } }

@media (width < 44rem) {
  .axis .minor { display: none; }
  .call span { width: min-content; padding-inline: 0.3rem; font-size: 0.65rem; line-height: 1.15; white-space: normal; }
}
