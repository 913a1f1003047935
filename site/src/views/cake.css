path {
  stroke: var(--ink);
  stroke-width: 4;
}

.plate { fill: #cfe6f7; }
.sponge { fill: var(--pink); }
.jam { fill: none; stroke: var(--red); stroke-width: 8; }
.icing { fill: var(--white); }
.candle { fill: currentColor; stroke-width: 2.5; }
.flame { fill: var(--yellow); stroke: var(--orange); }
