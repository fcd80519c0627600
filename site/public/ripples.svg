<svg xmlns="http://www.w3.org/2000/svg" viewBox="0 0 600 600">
  <filter id="ripples" x="0" y="0" width="1" height="1" color-interpolation-filters="sRGB">
    <feTurbulence type="fractalNoise" baseFrequency="0.035 0.06" numOctaves="3" seed="31"/>
    <feDiffuseLighting surfaceScale="3.5" lighting-color="#fff">
      <feDistantLight azimuth="235" elevation="32"/>
    </feDiffuseLighting>
  </filter>
  <rect width="600" height="600" filter="url(#ripples)"/>
</svg>
