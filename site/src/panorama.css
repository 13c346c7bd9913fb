/* On a phone the picture scrolls sideways, so that the crates stay large enough to read and tap. */
.frame { overflow-x: auto; scroll-behavior: smooth; }
svg { display: block; width: 100%; min-width: 46rem; user-select: none; }

[data-lining="bare"] { --wood: #7d6244; }
[data-lining="insulated"] { --wood: #3f5f78; }
[data-lining="heated"] { --wood: #8a4550; }

.snow { transition: d 0.6s; }
.bank { stroke: #eef6ff; stroke-width: 1.5; }
.frost { fill: #dcebff; fill-opacity: 0.24; pointer-events: none; }
.depth { fill: #d3e1f7; font-size: 13px; text-anchor: middle; transition: opacity 0.3s; }
svg:has(.aside) .depth { opacity: 0; }
.hint { fill: #d3e1f7; font-size: 15px; font-style: italic; text-anchor: end; }
.route { fill: none; stroke: #fff; stroke-width: 3.5; stroke-dasharray: 0.1 9; stroke-linecap: round; }
.pit { fill: #1a3663; stroke: #fff; stroke-width: 2; stroke-dasharray: 5 4; pointer-events: none; }

[role="button"] { cursor: pointer; }
[role="button"]:hover { filter: brightness(1.25); }

.crate { transition: translate 0.6s ease-in-out; }
.body, .lid { fill: var(--wood); stroke: #0b1226; stroke-width: 1.5; transition: fill 0.3s, rotate 0.5s; }
.lid { stroke-width: 1; transform-box: fill-box; transform-origin: right; }
.ajar .lid { rotate: 50deg; }
.battens { fill: none; stroke: #0004; stroke-width: 1.5; }
.stencil { fill: #fff; font: 700 17px var(--font-mono, monospace); text-anchor: middle; }
.copy-dot { fill: #8ff0ff; }

.crate.lifted { --wood: #7a5ce0; }
.crate.opened { --wood: var(--searching); }
.crate.opened .body { filter: drop-shadow(0 0 9px #ffb020); }
.crate.opened.lifted .body { stroke: #7a5ce0; stroke-width: 4; }
.crate.opened .stencil, .crate.opened .copy-dot { fill: #2b1c00; }

.key { display: flex; flex-wrap: wrap; gap: 0 0.9rem; margin: 0; padding: 0; list-style: none; font-size: 0.78rem; color: var(--muted-foreground); }
.key li { display: flex; align-items: center; gap: 0.3rem; margin: 0; }
.key li::before { content: ""; box-sizing: border-box; width: 0.75rem; height: 0.6rem; border-radius: 2px; background: var(--wood); }
.key .opened { --wood: var(--searching); }
.key .lifted { --wood: #7a5ce0; }
.key .dug::before { border: 1px dashed #fff; }
.key .dot { margin-inline-end: auto; }
.key .dot::before { width: 0.4rem; height: 0.4rem; border-radius: 50%; background: #8ff0ff; }
