.sum { font-weight: 700; }

.net {
  display: block;
  margin-inline: -0.3rem;
  padding: 0.12rem 0.3rem;
  border-radius: 4px;
  background: color-mix(in srgb, var(--hue) calc(var(--heat) * 24%), transparent);
  color: color-mix(in srgb, var(--hue), var(--foreground) calc(var(--heat) * 40%));
  text-align: end;
}
