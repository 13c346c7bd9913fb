.needs { list-style: none; margin: 0; padding: 0; }
.needs:empty { display: none; }

.need {
  display: grid;
  grid-template-columns: 1fr auto;
  align-items: center;
  padding-block: 0.35rem;
  border-bottom: 1px solid var(--border);
}

.need strong { font-weight: 550; }
.need label { grid-column: 1 / -1; font-size: 0.82rem; font-weight: 400; color: var(--muted-foreground); padding-bottom: 0.2rem; }

.stepper { display: flex; align-items: center; }
.stepper .number { min-width: 1.1rem; text-align: center; }

.faults { display: grid; grid-template-columns: 1fr 1fr; gap: 0.4rem; }
.faults [aria-pressed="true"] { color: var(--primary-text); box-shadow: inset 0 0 0 1px var(--primary-text); }
.faults small { grid-column: 1 / -1; }

.part-option { display: flex; flex: 1; justify-content: space-between; gap: 1rem; }
