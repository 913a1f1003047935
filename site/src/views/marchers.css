path { fill: none; }

.letter { stroke: currentColor; stroke-width: 8; }
.outline { stroke: var(--ink); stroke-width: 13; }
.wash { stroke: #ff9d8a; stroke-width: 17; }
.wax { stroke: var(--red); stroke-width: 1.5; opacity: 0.6; }
.hat { fill: var(--yellow); stroke: var(--ink); stroke-width: 2; }
.cheeks { stroke: #ffc6d6; }
.mouth { fill: #6b1420; stroke: var(--ink); stroke-width: 2; }
.limbs { stroke: var(--ink); stroke-width: 2.8; }
.hands { stroke-width: 7; }
.eyes { fill: white; stroke: var(--ink); stroke-width: 1.7; }
.eyes path { stroke-width: 4.5; }

.marcher { transition: translate 0.35s; animation: join 0.4s ease-out; }
.floating, .swelling { transition: all 0.6s cubic-bezier(0.3, 2, 0.5, 1); }
.body { transition: translate 0.25s ease-in; }
.leaver { opacity: 0; animation: leave 0.9s ease-out; }

.sitting .body { translate: 0 13px; }
.sitting .eyes path { stroke-width: 2.5; }
.standing .body { animation: sway 1.1s calc(var(--beat) * -1.1s) ease-in-out infinite alternate; }
.walking .body { animation: hop 0.18s calc(var(--beat) * -0.18s) ease-out infinite alternate; }

.walking .leg {
  transform-box: fill-box;
  transform-origin: 0 0;
  animation: stride 0.18s ease-in-out infinite alternate;
}

.walking .other { animation-direction: alternate-reverse; }
.shouting :is(.marcher, .floating, .swelling) { transition: all 0.9s ease-in; }

@keyframes join {
  from { scale: 0; }
  70% { scale: 1.25; }
}

@keyframes leave {
  0%, 50% { opacity: 1; }
  to { translate: 30px -110px; rotate: 70deg; }
}

@keyframes sway {
  from { rotate: -1.5deg; }
  to { rotate: 1.5deg; }
}

@keyframes hop {
  to { translate: 0 -5px; }
}

@keyframes stride {
  from { rotate: -32deg; }
  to { rotate: 32deg; }
}
