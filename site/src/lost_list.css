.lost { margin-bottom: 1rem; }
ul { margin: 0; padding: 0; list-style: none; }
li { display: grid; grid-template-columns: minmax(0, 1fr) auto; align-items: center; gap: 0.5rem 1rem; margin: 0; padding: 0.45rem 0; border-top: 1px solid var(--border); outline: none; }

.what { display: grid; line-height: 1.35; }
.serial { margin-inline-start: 0.25rem; font-size: 0.875em; }
.when { white-space: nowrap; }
.finding { grid-column: 1 / -1; max-width: 28rem; padding-bottom: 0.3rem; }
