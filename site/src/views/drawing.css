.crayon-road path, .arrow {
  fill: none;
  stroke: var(--red);
}

.start { stroke-width: 9; }
.road { stroke-width: 13; opacity: 0.85; }
.second-coat { stroke-width: 5; }
.hint { fill: none; stroke: var(--blue); stroke-width: 8; stroke-dasharray: 0.1 17; }

.arrow {
  stroke-width: 5;
  animation: beckon 0.9s ease-in-out infinite alternate;
}

@keyframes beckon {
  to { opacity: 0.35; }
}

.crayon {
  stroke: var(--ink);
  stroke-width: 2.5;
  pointer-events: none;
}

.crayon:not(.held) { transition: translate 0.15s; }
.wax { fill: var(--red); }
.wrapper { fill: #ffb3a3; }
