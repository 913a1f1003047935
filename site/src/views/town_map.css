#map {
  cursor: crosshair;
  touch-action: none;
}

/* The town fades while the parade is on, so that the word is easy to read. */
.veil { fill: var(--paper); opacity: 0; transition: opacity 0.4s; }
.veil.drawn { opacity: 0.42; }
.halo { stroke: var(--paper); stroke-width: 76; opacity: 0.9; }
