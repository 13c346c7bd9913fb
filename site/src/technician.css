.technician { pointer-events: none; transition: translate 0.6s ease-in-out; }
.homeward .figure { scale: -1 1; }
.leg { fill: none; stroke: #101a33; stroke-width: 5; stroke-linejoin: round; transform-origin: 0 -17px; }
.arm { transform-origin: 0 -32px; }

@media (prefers-reduced-motion: no-preference) {
  :global(.playing) [data-doing="walking"] .leg { animation: swing 0.25s infinite alternate; }
  :global(.playing) [data-doing="walking"] .leg.other { animation-direction: alternate-reverse; }
  :global(.playing) .technician:not([data-doing="walking"]) .arm { animation: swing 0.35s infinite alternate; }
}

@keyframes swing {
  from { rotate: -24deg; }
  to { rotate: 20deg; }
}
