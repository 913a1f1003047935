.lettering path {
  fill: none;
  stroke: currentColor;
  stroke-width: var(--lettering-weight, 6.5);
}

.written svg {
  display: inline-block;
  width: auto;
  height: 1em;
  overflow: visible;
  vertical-align: -0.12em;
}
