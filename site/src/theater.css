.theater { overflow: hidden; border: 1px solid var(--border); border-radius: 12px; background: var(--panel); }
footer { display: grid; gap: 0.35rem; padding: 0.5rem 0.85rem; }
