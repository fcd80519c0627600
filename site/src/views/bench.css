.bench {
  display: grid;
  grid-template: ". ." max(0px, 50dvh - 21.5rem) ". brief" ". score" ". controls" ". loupe" 1fr / minmax(0, 1fr) clamp(21rem, 33vw, 25rem);
  gap: 1.1rem clamp(1rem, 4vw, 3.5rem);
  /* Otherwise the browser would scroll to keep the tray still as the status wraps, and move the circle. */
  overflow-anchor: none;
}

.stage { grid-area: 1 / 1 / -1 / 2; place-self: start center; position: relative; width: min(100%, max(100dvh - 6rem, 18rem)); }

/* A finished window spills its light on the wall. */
.stage::before {
  content: "";
  position: absolute;
  inset: 6%;
  z-index: -1;
  border-radius: 50%;
  box-shadow: -2rem -1rem 6rem #4f8df766, 2rem -1rem 6rem #d867c055, 0 2rem 6rem #ffc45255;
  opacity: 0;
  transition: opacity 1.2s;
}

/* Handmade glass is never quite flat. The inset leaves out the rim, and matches the wheel's viewBox. */
.stage::after {
  content: "";
  position: absolute;
  inset: calc(100% * 28 / 256);
  border-radius: 50%;
  background: url(/ripples.svg) center / cover;
  mix-blend-mode: soft-light;
  pointer-events: none;
  display: none;
}

.stage.glowing::before { opacity: 1; }
.stage.glowing::after { display: block; opacity: 0.55; }

@media (max-width: 35.49rem), (max-width: 46rem) and (min-height: 32.01rem) {
  .bench { grid-template: "brief" "figures" "stage" "status" "controls" "tray" "loupe" / minmax(0, 1fr); gap: 0.25rem; padding-bottom: 1.5rem; }
  .stage { --least: clamp(13.75rem, 100dvh - 18.75rem, 16rem); grid-area: stage; width: clamp(var(--least), 100dvh - 22.5rem, 100%); }
  .bench:has(:global(h2.long)) .stage { width: clamp(var(--least), 100dvh - 25rem, 100%); }
}

/* The words take more lines here, so the circle gives way sooner. */
@media (max-width: 21rem) {
  .stage { --least: clamp(13.75rem, 100dvh - 21rem, 16rem); }
}

/* A phone that's held sideways has the two columns, but little height. */
@media (min-width: 35.5rem) and (max-height: 32rem) {
  .bench { grid-template: ". brief" ". score" ". controls" ". loupe" 1fr / minmax(0, 1fr) clamp(18.5rem, 100% - 18.25rem, 25rem); gap: 0.3rem 1rem; }
  .stage { width: min(100%, max(100dvh - 3.25rem, 16rem)); }
}

/* The circle can't use all of a narrow window's height, so the game goes in the middle of it. */
@media (min-width: 35.5rem) and (max-width: 46rem) and (max-height: 32rem) {
  .bench { padding-top: max(0px, 50dvh - 12rem); }
}
