.schedule { container-type: inline-size; }
.totals, .caveat { font-size: 0.85rem; }

ol { display: grid; gap: 0.3rem; margin: 0; padding: 0; list-style: none; }
ol:empty { display: none; }

/* Each row has its time, what she does, the copies and the buttons. */
ol > li {
  display: grid;
  grid-template-columns: 7.5rem minmax(0, 2fr) minmax(0, 3fr) 12.5rem;
  align-items: start;
  gap: 0.3rem 1rem;
  margin: 0;
  padding: 0.5rem 0.7rem;
  border-inline-start: 3px solid var(--effort, var(--warming));
  border-radius: 0 8px 8px 0;
  background: var(--card);
}

ol > .rest { padding-block: 0.05rem; border-inline-start: 3px dotted var(--walking); background: none; color: var(--muted-foreground); font-size: 0.85rem; }
.showing { box-shadow: 0 0 0 1px var(--primary-text); }
.when { font-size: 0.9rem; white-space: nowrap; }
h3 { margin: 0; font-size: 0.98rem; line-height: 1.35; }
.job p { font-size: 0.82rem; line-height: 1.35; }
.minutes { color: var(--foreground); font-size: 1rem; }
.copies { grid-column: 3; }
.actions { display: flex; grid-column: 4; justify-content: end; gap: 0.4rem; }

.outcome { color: var(--warming); font-size: 1.05rem; }
.outcome strong { margin-inline-start: 0.3rem; font-size: 1.25rem; white-space: nowrap; }
.partial, .partial strong { color: var(--foreground); font-size: 0.95rem; }

.left-out { display: grid; gap: 0.25rem; margin: 0; padding: 0; list-style: none; font-size: 0.9rem; color: var(--searching); }
.left-out li { display: grid; grid-template-columns: 1.2rem 1fr; gap: 0.5rem; margin: 0; line-height: 1.3; }

@container (max-width: 52rem) {
  ol > li { grid-template-columns: 6.8rem minmax(0, 1fr); column-gap: 0.6rem; }
  .copies, .actions { grid-column: 1 / -1; }
}

@container (min-width: 32rem) and (max-width: 52rem) {
  .copies { grid-column: 2; }
}
