.editor {
  display: flex;
  flex-direction: column;
  gap: 0.75rem;
  width: min(62rem, 100vw - 1rem);
  max-width: none;
  max-height: calc(100dvh - 1.5rem);
}

.editor > * { margin: 0; }
h2, h3, p { margin: 0; }
h3 { font-size: 1rem; }

.top, .box-head { display: flex; flex-wrap: wrap; align-items: center; justify-content: space-between; gap: 0.5rem; }

.editor .boxes {
  display: grid;
  grid-template-columns: repeat(auto-fit, minmax(min(24rem, 100%), 1fr));
  gap: 0.5rem 1.25rem;
  margin: -4px;
  padding: 4px;
  overflow-y: auto;
}

.title, .batches { grid-column: 1 / -1; }
.title { display: flex; align-items: center; gap: 0.75rem; margin: 0; font-size: 1rem; font-weight: 600; }
.title input { flex: 0 1 26rem; min-width: 0; font-size: 0.95rem; }

.box { --code-min-height: 7rem; --code-max-height: 7rem; display: flex; flex-direction: column; gap: 0.2rem; min-width: 0; }
.box.batches { --code-min-height: 11rem; --code-max-height: 11rem; }

.hint { color: var(--muted-foreground); font-size: 0.82rem; }
.problems { margin: 0; padding: 0; list-style: none; color: var(--destructive); font-size: 0.88rem; }
.problems li { margin: 0; overflow-wrap: anywhere; }
.buttons { display: flex; flex-wrap: wrap; gap: 0.5rem; }
