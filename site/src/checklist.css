.checklist { width: min(38rem, 100%); max-width: calc(100vw - 1.5rem); }
h2 { outline: none; }
ol { margin: 0.75rem 0; padding: 0; list-style: none; }
li { display: grid; grid-template-columns: 2.9rem minmax(0, 1fr) auto; gap: 0.6rem; margin: 0; padding: 0.15rem 0; break-inside: avoid; }
li > :nth-child(2) { padding-inline-start: 0.7rem; border-inline-start: 3px solid var(--effort); }
.starts, .takes { color: var(--muted-foreground); }
p { font-size: 0.9rem; }
.goal { font-size: 1rem; font-weight: 600; }

.tick { display: flex; flex-wrap: wrap; align-items: center; justify-content: space-between; gap: 0 0.5rem; }
.tick label { font-weight: 600; }
.tick label:not(:has(:checked)) .task { text-decoration: line-through; }
.tick .blank { flex: none; align-self: center; width: 1rem; height: 1rem; border: 1.5px solid; border-radius: 3px; }
.tick small { flex-basis: 100%; }

footer { display: flex; flex-wrap: wrap; justify-content: end; gap: 0.5rem; }
footer > :first-child { margin-inline-end: auto; }

@media screen {
  .on-paper { display: none; }
}

@media print {
  footer, .on-screen { display: none; }
}
