.questions { display: flex; flex-flow: row wrap; align-items: end; gap: 0.4rem 0.75rem; min-width: 0; margin: 0.25rem 0; padding: 0; border: 0; }
.questions legend { margin-bottom: 0.2rem; padding: 0; font-size: 0.9rem; }
.questions label { gap: 0.1rem; width: 9.5rem; margin: 0; font-size: 0.85rem; overflow-wrap: anywhere; }
.questions select { min-height: 2rem; padding-block: 0; }
.waiting select { border-color: var(--warning); }
