.summary {
  display: flex;
  flex-wrap: wrap;
  align-items: end;
  justify-content: space-between;
  gap: 1rem 2.5rem;
}

.verdict { flex: 1 1 30rem; display: grid; gap: 0.3rem; min-width: 0; }
h1, p { margin: 0; }

.contest {
  display: flex;
  align-items: center;
  gap: 0.6rem;
  font-weight: 600;
  color: var(--primary-text);
}

h1 { font-size: clamp(1.5rem, 2.6vw, 2.1rem); line-height: 1.15; }
.detail { color: var(--muted-foreground); }

.totals { display: flex; flex-wrap: wrap; gap: 0.75rem 1.25rem; margin: 0; }
.totals div { min-width: 5.5rem; padding-top: 0.4rem; border-top: 3px solid var(--hue); }
dt { font-weight: 600; color: var(--hue); }
dd { margin: 0; font-size: 1.35rem; line-height: 1.25; font-weight: 600; font-variant-numeric: tabular-nums; }
dd.share { font-size: 0.85rem; font-weight: 400; color: var(--muted-foreground); }
