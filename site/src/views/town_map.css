#map {
  cursor: crosshair;
  touch-action: none;
}
