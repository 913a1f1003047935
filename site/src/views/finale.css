#finale { animation: appear 0.4s; }
#finale.wrecked { animation: quake 0.11s 9; }

text {
  fill: var(--ink);
  font-size: 28px;
  font-style: italic;
  text-anchor: middle;
  animation: appear 0.2s;
}

.wisp {
  fill: none;
  stroke: var(--blue);
  stroke-width: 3;
  stroke-dasharray: 4 14;
  animation: drift 0.5s linear infinite;
}

.blast { opacity: 0.3; animation: clear 2.6s ease-in; }

.blast path {
  fill: none;
  stroke: currentColor;
  stroke-width: 8;
  stroke-dasharray: 1;
  animation: scrawl 0.55s ease-out backwards;
}

.shout { --lettering-weight: 10; scale: 0.8; animation: boom 2.6s; }
.burst { fill: #ffe66b; stroke: var(--orange); stroke-width: 8; }

@keyframes appear {
  from { opacity: 0; }
}

@keyframes quake {
  25% { translate: -7px 4px; }
  75% { translate: 6px -5px; }
}

@keyframes drift {
  to { stroke-dashoffset: -18; }
}

@keyframes clear {
  0%, 60% { opacity: 1; }
}

@keyframes scrawl {
  from { stroke-dashoffset: 1; }
}

@keyframes boom {
  from { scale: 0; translate: -200px 250px; }
  9% { scale: 1.4; translate: 60px 40px; }
  16%, 70% { scale: 1.15; translate: 40px 20px; }
}
