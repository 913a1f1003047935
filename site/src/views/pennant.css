svg {
  display: block;
  width: 100%;
  height: auto;
  overflow: visible;
  stroke: var(--ink);
  stroke-width: 1.5;
  --lettering-weight: 8;
}

.string { fill: none; }
.pennant { fill: var(--white); }
.pennant.won { fill: color-mix(in srgb, currentColor 60%, white); }
.confetti { fill: currentColor; stroke: none; }
.star { fill: var(--yellow); }

:global([aria-selected="true"]) .pennant,
:global([aria-current="true"]) .pennant { stroke: var(--red); stroke-width: 5; }
