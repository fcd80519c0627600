/* site/layout.css has the grid, and the size of the circle. */
.stage { position: relative; }

/* A finished window spills its light on the wall. */
.stage::before {
  content: "";
  position: absolute;
  inset: 6%;
  z-index: -1;
  border-radius: 50%;
  box-shadow: -2rem -1rem 6rem #4f8df766, 2rem -1rem 6rem #d867c055, 0 2rem 6rem #ffc45255;
  opacity: 0;
  transition: opacity 1.2s;
}

/* Handmade glass is never quite flat. The inset leaves out the rim, and matches the wheel's viewBox. */
.stage::after {
  content: "";
  position: absolute;
  inset: calc(100% * 28 / 256);
  border-radius: 50%;
  background: url(/ripples.svg) center / cover;
  mix-blend-mode: soft-light;
  pointer-events: none;
  display: none;
}

.stage.glowing::before { opacity: 1; }
.stage.glowing::after { display: block; opacity: 0.55; }
