.theater { overflow: hidden; border: 1px solid var(--border); border-radius: 12px; background: var(--panel); }
footer { display: grid; gap: 0.35rem; padding: 0.5rem 0.85rem; }

.player { display: flex; flex-wrap: wrap; align-items: center; gap: 0.25rem 0.8rem; }
.player button { min-width: 7rem; }
.caption { flex: 0 1 20rem; margin: 0; font-size: 0.9rem; }

/* The slider lies over the colored steps, with only its thumb showing. */
.timeline { display: grid; flex: 1 1 11rem; align-items: center; }
.timeline > * { grid-area: 1 / 1; }
.steps { display: flex; height: 0.55rem; margin-inline: 8px; overflow: hidden; border-radius: 3px; }
.steps span { flex-basis: 0; background: var(--effort); box-shadow: inset -1px 0 var(--panel); }

input { width: 100%; height: 1.6rem; margin: 0; padding: 0; appearance: none; background: none; cursor: pointer; }
input::-webkit-slider-runnable-track { height: 16px; background: none; }
input::-webkit-slider-thumb { margin: 0; appearance: none; width: 16px; height: 16px; border: 2px solid var(--panel); border-radius: 50%; background: #fff; box-shadow: none; }
input::-moz-range-track, input::-moz-range-progress { background: none; }
input::-moz-range-thumb { width: 12px; height: 12px; border: 2px solid var(--panel); border-radius: 50%; background: #fff; }
