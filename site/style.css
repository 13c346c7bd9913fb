@import "stet/look";

@palette { color: #5cc8f0; gray: cool }

/* The page is always dark, as the Pole is all winter. Each kind of work keeps its color throughout. */
:root {
  --font-size: 15px;
  --radius: 8px;
  --walking: #7c8db0;
  --digging: #e4f1ff;
  --unstacking: #b79cff;
  --searching: #ffc857;
  --warming: #ff8a5c;
}

[data-effort="walking"] { --effort: var(--walking); }
[data-effort="digging"] { --effort: var(--digging); }
[data-effort="unstacking"] { --effort: var(--unstacking); }
[data-effort="searching"] { --effort: var(--searching); }
[data-effort="warming"] { --effort: var(--warming); }

@media screen {
  html, body { background: #070d1a; }

  :root, .app {
    --panel: #0f182b;
    --background: #0f182b;
    --card: #14203a;
    --popover: #14203a;
    --secondary: #1e2c4a;
    --muted: #1a2742;
    --accent: #24345a;
    --border: #24324f;
    --muted-foreground: #9fadc6;
  }
}

.app { max-width: 100rem; margin-inline: auto; padding: 0 1.25rem 3rem; background: none; }

.masthead { display: flex; flex-wrap: wrap; align-items: center; gap: 0.25rem 2rem; padding-block: 0.6rem; }
.masthead h1 { display: flex; align-items: center; gap: 0.5rem; margin: 0; font-size: 1.25rem; }
.masthead h1 svg { color: var(--primary-text); }

.tagline { margin: 0; color: var(--muted-foreground); font-size: 0.9rem; font-style: italic; }

.toolbar { display: flex; align-items: center; gap: 0.15rem; margin-inline-start: auto; }
.clock { margin-inline-end: 0.75rem; color: var(--muted-foreground); font-variant-numeric: tabular-nums; }

main { outline: none; }
main > .alert { margin: 0 0 1rem; }

.planner { display: grid; grid-template-columns: 19.5rem minmax(0, 1fr); align-items: start; gap: 1rem; }
.planner > * { display: grid; grid-template-columns: minmax(0, 1fr); gap: 1rem; }

.panel {
  display: grid;
  grid-template-columns: minmax(0, 1fr);
  gap: 0.6rem;
  padding: 0.9rem 1rem 1rem;
  border: 1px solid var(--border);
  border-radius: 12px;
  background: var(--panel);
  outline: none;
}

.panel > header { display: flex; flex-wrap: wrap; align-items: center; justify-content: space-between; gap: 0.4rem 1rem; }
.panel h2 { margin: 0; font-size: 1.02rem; }
.panel p { margin: 0; }

.alternative { color: var(--primary-text); }

/* The list and the limit stay at hand while she reads down the ranking, if they fit the window. */
@media (min-width: 60.01rem) {
  .planner > aside { position: sticky; top: 0.5rem; max-height: calc(100dvh - 1rem); overflow-y: auto; scrollbar-width: thin; }
}

@media (max-width: 72rem) {
  .tagline { display: none; }
}

@media (max-width: 60rem) {
  .app { padding-inline: 0.6rem; }
  .planner { grid-template-columns: minmax(0, 1fr); }
}

@media (max-width: 40rem) {
  .masthead { column-gap: 0; }
  .masthead h1 { flex-basis: 100%; }
  .clock { margin-inline-end: 0.25rem; font-size: 0.8rem; }
  .toolbar { gap: 0; }
}

@media print {
  /* The page behind a trip card would otherwise follow it as blank sheets. */
  .app:has(.checklist) :not(.checklist, .checklist *, :has(.checklist)) { display: none; }

  /* The screen's pale yellow and white can't be read on paper. */
  :root { --searching: #8a5a00; --digging: #3f7fbf; }
}

@media (prefers-reduced-motion: reduce) {
  .app * { transition: none; scroll-behavior: auto; }
}
