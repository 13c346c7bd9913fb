.about { width: min(38rem, 100%); max-width: calc(100vw - 1.5rem); }
h2 { outline: none; }
p, dl { margin: 0.8rem 0; }
dl { display: grid; grid-template-columns: auto 1fr; gap: 0.45rem 1rem; }
dt { margin: 0; padding-inline-start: 0.6rem; border-inline-start: 3px solid var(--effort); color: var(--foreground); font-weight: 600; }
dd { margin: 0; color: var(--muted-foreground); }
footer { display: flex; justify-content: space-between; }
