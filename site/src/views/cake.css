path {
  stroke: var(--ink);
  stroke-width: 4;
}

.plate { fill: #cfe6f7; }
.sponge { fill: var(--pink); }
.jam { fill: none; stroke: var(--red); stroke-width: 8; }
.icing { fill: var(--white); }
.candle { fill: currentColor; stroke-width: 2.5; }
.flame { fill: var(--yellow); stroke: var(--orange); }

.flame, .smoke {
  transform-box: fill-box;
  transform-origin: 50% 100%;
}

.wobbling { rotate: 35deg; animation: wobble 0.3s ease-in-out infinite alternate; }
.smoke { fill: none; stroke: var(--pencil); stroke-width: 3; animation: smolder 2s linear infinite; }

@keyframes wobble {
  from { rotate: -20deg; scale: 0.85; }
}

@keyframes smolder {
  from { scale: 0.3; }
  60% { opacity: 0.8; }
  to { scale: 1.3; translate: 6px -8px; opacity: 0; }
}
