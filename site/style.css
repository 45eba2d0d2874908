@import "stet/look";

@palette { color: #4353c9; gray: cool }

:root {
  --font-heading: "Iowan Old Style", Charter, Georgia, "Liberation Serif", serif;
  --radius: 10px;
}

/* An element takes a candidate's color from --hue. Number 0 is for a tie. */
.candidate-0 { --hue: light-dark(#5f6678, #9aa3b8); }
.candidate-1 { --hue: light-dark(#00787a, #3fd6cf); }
.candidate-2 { --hue: light-dark(#c2410c, #ff9466); }
.candidate-3 { --hue: light-dark(#7c3aed, #bda2ff); }
.candidate-4 { --hue: light-dark(#be185d, #ff8fc0); }
.candidate-5 { --hue: light-dark(#1d5fd6, #7db4ff); }
.candidate-6 { --hue: light-dark(#4d7c0f, #a9dd62); }
.candidate-7 { --hue: light-dark(#86592d, #dcb48c); }
.candidate-8 { --hue: light-dark(#a21caf, #ee96f7); }
.candidate-9 { --hue: light-dark(#6b0012, #ff4d6a); }
.candidate-10 { --hue: light-dark(#004a12, #1fbf3a); }

.page {
  max-width: 100rem;
  margin-inline: auto;
  padding: 0 clamp(0.75rem, 2.2vw, 2rem) 3rem;
}

.page > main { display: grid; grid-template-columns: minmax(0, 1fr); gap: 1.25rem; padding: 0; }

.masthead {
  display: flex;
  align-items: center;
  gap: 0.5rem;
  margin-bottom: 1rem;
  padding-block: 0.6rem;
  border-bottom: 1px solid var(--border);
}

.masthead .brand {
  display: flex;
  align-items: center;
  gap: 0.5rem;
  margin-inline-end: auto;
  font-weight: 700;
  white-space: nowrap;
}

.story { display: grid; padding-block: 0.25rem; text-align: start; }
.story small { color: var(--muted-foreground); }

.board, .details { display: grid; grid-template-columns: minmax(0, 1fr); gap: 1.25rem; }

@media (width >= 70rem) {
  .board { grid-template-columns: minmax(0, 1fr) 29rem; }
  .details { grid-template-columns: minmax(0, 1fr) minmax(0, 1fr); }
}

.panel {
  display: flex;
  flex-direction: column;
  gap: 0.6rem;
  min-width: 0;
  padding: 0.9rem 1rem;
  border: 1px solid var(--border);
  border-radius: 14px;
}

.panel :is(h2, p) { margin: 0; }
.panel h2 { font-size: 1.2rem; }

/* These tighten extra/data_table for tables that are mostly numbers. */
.figures { max-height: 19rem; font-size: 0.85rem; font-variant-numeric: tabular-nums; }
.figures :is(th, td) { height: auto; padding: 0.2rem 0.45rem; }
.figures table { table-layout: auto; width: 100%; min-width: 0 !important; }
.figures :is(col, th) { width: auto !important; }
.figures progress { display: block; width: 100%; min-width: 5rem; }
.figures .remaining { font-size: 0.9em; white-space: normal; }

@media (width < 44rem) {
  .panel { padding-inline: 0.7rem; }
  .figures { font-size: 0.78rem; }
  .figures :is(th, td) { padding-inline: 0.25rem; }
  .figures :is(th, th *), .standings td { white-space: normal; }
  .districts :is(th, td):nth-child(2) { display: none; }
}

/* Here each report is a tall card, so they scroll in a box, as the other tables' rows do. */
@media (width <= 48rem) {
  .reports div:has(> table) { max-height: min(70vh, 40rem); overflow-y: auto; }
}

.tinted { color: var(--hue); }

.rules { max-width: 52rem; margin-top: 1.5rem; color: var(--muted-foreground); font-size: 0.88rem; }
