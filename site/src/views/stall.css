path {
  stroke: currentColor;
  stroke-width: 3.5;
}

.counter {
  fill: var(--white);
  transition: fill 0.2s;
}

.on-road .counter { fill: #ffe98f; }
.canvas { fill: currentColor; }
.stripes { fill: var(--white); stroke-width: 2.5; }
