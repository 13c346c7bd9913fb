.verdict { white-space: nowrap; }
.seen[data-sighting="stale"] { color: var(--searching); }

.effort-bar { display: flex; height: 0.55rem; overflow: hidden; border-radius: 3px; background: #ffffff10; }
.effort-bar > span { flex: none; background: var(--effort); box-shadow: inset -1px 0 var(--panel); transition: width 0.25s; }

.effort-key { display: flex; flex-wrap: wrap; gap: 0 0.9rem; margin: 0; padding: 0; list-style: none; font-size: 0.82rem; color: var(--muted-foreground); }
.effort-key li { margin: 0; }
.effort-key li::before { content: ""; display: inline-block; width: 0.6rem; height: 0.6rem; margin-inline-end: 0.3rem; border-radius: 2px; background: var(--effort); }
