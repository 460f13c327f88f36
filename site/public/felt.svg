<svg xmlns="http://www.w3.org/2000/svg" width="240" height="240">
  <filter id="fibers" x="0" y="0" width="1" height="1" color-interpolation-filters="sRGB">
    <feTurbulence type="fractalNoise" baseFrequency="0.75" numOctaves="3" stitchTiles="stitch"/>
    <feColorMatrix values="4 0 0 0 -1.4  4 0 0 0 -1.4  4 0 0 0 -1.3  0 0 0 0 0.045"/>
  </filter>
  <rect width="240" height="240" filter="url(#fibers)"/>
</svg>
