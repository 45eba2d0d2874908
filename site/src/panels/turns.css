.turns {
  display: flex;
  flex-wrap: wrap;
  align-items: center;
  gap: 0.4rem 0.5rem;
  max-height: 7rem;
  margin: -0.25rem -3px -0.5rem;
  padding: 3px;
  overflow: auto;
}

h2 { margin: 0 0.4rem 0 0; color: var(--muted-foreground); font: 600 0.85rem var(--font-sans); }
p { margin: 0; }

button {
  flex: none;
  border: 1px solid var(--border);
  border-radius: 1rem;
  background: var(--card);
  color: var(--foreground);
  font-weight: 400;
}

button :global(svg) { color: var(--hue); }
button:hover { border-color: var(--hue); }

button[aria-pressed="true"] {
  border-color: var(--hue);
  background: color-mix(in srgb, var(--hue) 14%, var(--card));
}

@media (width < 44rem) {
  .turns { flex-wrap: nowrap; }
  h2 { flex: none; }
}
