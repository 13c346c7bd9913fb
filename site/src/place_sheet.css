.place { width: min(28rem, 100vw); }
header { display: flex; align-items: center; justify-content: space-between; gap: 0.5rem; }
h2 { margin: 0; }
h3 { display: flex; align-items: center; gap: 0.4rem; margin: 0; font-size: 1rem; }

.facts { margin: 0.4rem 0 0.75rem; color: var(--muted-foreground); }

.boxes { display: grid; gap: 0.75rem; margin-top: 1rem; outline: none; }
.box { display: grid; gap: 0.5rem; padding: 0.75rem; border: 1px solid var(--border); border-radius: 10px; background: var(--panel); outline: none; }
.box p, .box ul { margin: 0; padding: 0; }
.box ul:empty { display: none; }
.box li { display: grid; grid-template-columns: 1fr auto; align-items: center; justify-items: start; gap: 0.1rem 0.5rem; margin: 0; padding: 0.45rem 0; border-top: 1px solid var(--border); }
.box li > :global(:nth-child(even)) { justify-self: end; }
.box small { line-height: 1.35; }

.warming { color: var(--warming); }
.corrections { display: flex; }
