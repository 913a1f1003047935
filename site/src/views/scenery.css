path { fill: none; }

.sky { stroke: #a9d6f2; stroke-width: 11; opacity: 0.75; }
.grass { stroke: #b5dd8b; stroke-width: 11; opacity: 0.65; }
.curb { stroke: #b9a583; stroke-width: 37; }
.street { stroke: #fbf1d9; stroke-width: 31; }

/* Landmarks are paler than the booths, which are what a player has to read. */
.landmark { stroke: #77687a; stroke-width: 2.2; opacity: 0.85; }
.wall { fill: var(--white); }
.paint { fill: color-mix(in srgb, currentColor 65%, white); }
.glass { fill: #fff3b0; }
.trunk { stroke: #96673f; stroke-width: 8; }
.leaves { fill: #6dbb62; stroke: #3f8a48; }
.fruit { stroke: var(--red); stroke-width: 6; }
.stems { stroke: #3f8a48; stroke-width: 3; }
.petals { stroke: currentColor; stroke-width: 17; }
.pollen { stroke: var(--white); stroke-width: 6; }
.water { fill: #8fcdf0; stroke: #4f9bd4; }
.duck { fill: var(--yellow); stroke-width: 1.6; }
