.controls {
  grid-area: controls;
  anchor-name: --controls;
  align-self: start;
  display: flex;
  flex-wrap: wrap;
  align-items: center;
  gap: 0.5rem 1rem;
  min-height: 4.4rem;
}

p {
  flex: 1 1 16rem;
  margin: 0;
  font-size: 1.1rem;
  font-style: italic;
  line-height: 1.3;
}

.refused { color: #b3261c; font-weight: bold; }
.row { --gap: 0.5rem; }

@media (width < 36rem) {
  p { flex-basis: 100%; min-height: 2lh; font-size: 1rem; }
  .row { flex: 1; }
  button { flex: auto; padding-inline: 0.4rem; }
  button :global(svg) { display: none; }

  /* A second row of buttons would be off the screen, so their labels take two lines instead. */
  .closing { flex-wrap: nowrap; }
  .closing button { padding-block: 0; line-height: 1.1; white-space: normal; }
}
