.warming { margin-inline-start: auto; color: var(--warming); white-space: nowrap; }

.by-place { display: grid; gap: 0.4rem; margin: 0.15rem 0 0; font-size: 0.85rem; }
.by-place > div { display: grid; grid-template-columns: 1.9rem minmax(0, 1fr); gap: 0.15rem 0.5rem; }
.by-place dd { display: flex; grid-column: 2; align-items: center; justify-content: space-between; gap: 0.4rem; margin: 0; color: var(--foreground); line-height: 1.25; }

.part.alternative::after { content: " alt." / " (an alternative)"; font-size: 0.75rem; font-style: italic; }

.by-place dd :global(.verdict) { padding: 0.05rem 0.3rem; font-size: 0.72rem; }

.by-place dt {
  display: grid;
  align-self: start;
  height: 1.25rem;
  place-items: center;
  margin: 0;
  border-radius: 3px;
  background: var(--searching);
  color: #2b1c00;
  font: 700 0.8rem var(--font-mono, monospace);
}

.by-place dt.indoors { background: var(--warming); }
.serial { color: var(--muted-foreground); }
