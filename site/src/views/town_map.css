#map {
  cursor: crosshair;
  touch-action: none;
}

/* The town fades while the parade is on, so that the word is easy to read. */
.veil { fill: var(--paper); opacity: 0; transition: opacity 0.4s; }
.veil.drawn { opacity: 0.42; }
