.ranking { container-type: inline-size; }
h3 { margin: 0.6rem 0 0.3rem; font-size: 0.97rem; }
h3 small { margin-inline-start: 0.4rem; font-weight: 400; }
ol { margin: 0; padding: 0; list-style: none; counter-reset: rank; }

.copy {
  display: grid;
  grid-template-columns: 1.1rem minmax(10rem, 1.2fr) minmax(8rem, 1fr) 13rem 8.5rem;
  align-items: center;
  gap: 0.3rem 0.9rem;
  margin: 0;
  padding: 0.4rem 0.5rem;
  border-top: 1px solid var(--border);
  line-height: 1.35;
}

.copy::before { counter-increment: rank; content: counter(rank); color: var(--muted-foreground); font-size: 0.82rem; }
.copy small { display: block; color: var(--muted-foreground); }
.copy.too-cold .effort, .copy.too-cold .time { opacity: 0.6; }

.home { color: inherit; font-weight: 600; text-decoration-color: var(--walking); }
.serial { margin-inline-start: 0.25rem; font-size: 0.875em; }
.alternative::before { content: " · "; }
.stand-in { color: var(--primary-text); }
.obstacles { margin-top: 0.3rem; }
.time, .trust { text-align: end; }

@container (max-width: 46rem) {
  .copy { grid-template-columns: 1.1rem 1fr auto; padding-inline: 0.25rem; }
  .copy::before { grid-row: span 3; align-self: start; padding-top: 0.15rem; }
  .trust { grid-area: 1 / 3; }
  .effort, .time { grid-column: 2 / -1; text-align: start; }
  .time small { display: inline; margin-inline-start: 0.5rem; }
}
