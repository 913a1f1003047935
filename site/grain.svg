<svg xmlns="http://www.w3.org/2000/svg" width="300" height="300">
  <filter id="tooth" x="0" y="0" width="1" height="1" color-interpolation-filters="sRGB">
    <feTurbulence type="fractalNoise" baseFrequency="0.75 0.45" numOctaves="2" stitchTiles="stitch"/>
    <feColorMatrix values="0 0 0 0 1  0 0 0 0 0.988  0 0 0 0 0.945  3.6 0 0 0 -1.85"/>
  </filter>
  <rect width="300" height="300" filter="url(#tooth)"/>
</svg>
