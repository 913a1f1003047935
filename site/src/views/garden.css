path { fill: none; }

.sky { stroke: #a9d6f2; stroke-width: 13; opacity: 0.75; }
.hill { fill: #e0f0c4; stroke: #9dcd74; stroke-width: 5; }
.lawn { stroke: #b5dd8b; stroke-width: 13; opacity: 0.8; }
.sun { stroke: var(--yellow); stroke-width: 12; }
.rays { fill: #fff0a8; stroke: var(--yellow); stroke-width: 4; }
.wood { stroke: #96673f; stroke-width: 11; }
.trunk { stroke-width: 24; }
.foliage { stroke: #58b057; stroke-width: 13; opacity: 0.85; }
.string { stroke: var(--ink); stroke-width: 2.5; }
.paper { fill: currentColor; stroke: var(--ink); stroke-width: 2.2; }
.ribbon { stroke: var(--yellow); stroke-width: 5; }
.linen { fill: var(--white); stroke: var(--ink); stroke-width: 3.5; }
.checks { stroke: #a9d6f2; stroke-width: 10; }

/* Each rule gives the place where a thing ends up, so the wreck is the same without any motion. */
:global(.wrecked) :is(.loose, .cloth, .tree, .guest, .cake-stand) { animation: blown 0.7s 0.15s backwards; }

:global(.wrecked) .loose {
  translate: 1200px calc(var(--veer) * 260px - 200px);
  rotate: calc(var(--veer) * 900deg);
  visibility: hidden;
  animation: blown calc(1.5s + var(--veer) * 0.5s) 0.15s ease-in backwards;
}

:global(.wrecked) .cloth { transform: skewX(28deg); }
:global(.wrecked) .tree { rotate: 7deg; }
:global(.wrecked) .guest { rotate: 14deg; }
.scrap { rotate: calc(var(--veer) * 180deg); animation: flutter calc(3s + var(--veer) * 1s) 1s backwards; }

/* A town's biggest blast puts the guests up the tree. */
:global(.flattened) .cake-stand { transform: translateX(24px) skewX(-14deg); }
:global(.flattened) .guest-0 { translate: 6px -236px; rotate: 172deg; }
:global(.flattened) .guest-1 { translate: 18px -292px; rotate: 372deg; }
:global(.flattened) .guest-2 { translate: 8px -252px; rotate: 545deg; }

@keyframes blown {
  from { translate: 0 0; rotate: 0deg; transform: none; visibility: visible; }
}

@keyframes flutter {
  from { translate: calc(var(--veer) * 120px) -760px; rotate: 900deg; }
}
