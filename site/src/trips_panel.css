.trips { display: grid; grid-template-columns: repeat(auto-fill, minmax(max(17.5rem, 30%), 1fr)); gap: 0.75rem; outline: none; }
/* Four cards go two by two, so that the last isn't left in a row by itself. */
.trips:has(.trip:nth-of-type(4)) { grid-template-columns: repeat(auto-fill, minmax(max(17.5rem, 40%), 1fr)); }
.heading, .empty, .no-trip { grid-column: 1 / -1; margin: 0; }
.heading { display: flex; flex-wrap: wrap; align-items: baseline; gap: 0 0.8rem; padding-inline: 1rem; }
.heading h2 { margin: 0; font-size: 1.02rem; }
.heading p { margin: 0; font-size: 0.85rem; }

.trip {
  display: flex;
  flex-direction: column;
  gap: 0.45rem;
  padding: 0.75rem 0.85rem;
  border: 1px solid var(--border);
  border-radius: 12px;
  background: var(--panel);
  cursor: pointer;
  transition: border-color 0.15s, background 0.15s;
}

.trip:only-of-type { grid-column: 1 / -1; max-width: 34rem; }
.trip:hover { border-color: var(--walking); }
.trip.selected { border-color: var(--primary-text); background: var(--card); box-shadow: 0 0 0 1px var(--primary-text); cursor: default; }
.trip header, .trip footer { display: flex; align-items: center; justify-content: space-between; gap: 0.5rem; }
.trip footer { min-height: 2.2rem; margin-top: auto; }
.trip h2 { margin: 0; font-size: 1.02rem; }
.trip h2 button { padding: 0; background: none; font: inherit; }
.trip p { margin: 0; color: var(--muted-foreground); }

.pieces { white-space: nowrap; }
.outside strong { color: var(--foreground); font-size: 1.35rem; line-height: 1; }
.obstacles { font-size: 0.82rem; line-height: 1.35; }
.ready { color: var(--warming); font-size: 0.9rem; }

.finish { display: flex; gap: 0.4rem; }

.shortfalls { display: grid; gap: 0.25rem; margin: 0; padding: 0; list-style: none; font-size: 0.85rem; color: var(--muted-foreground); }
.shortfalls:empty { display: none; }
.shortfalls li { display: grid; grid-template-columns: 1.9rem 1fr; gap: 0.5rem; margin: 0; line-height: 1.3; }
.shortfalls li > :global(svg) { justify-self: center; }
