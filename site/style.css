@import "stet/look";

@palette { color: #f0c05a; gray: cool }

/* Stained glass is seen from a dark room, so the page is always dark. */
:root {
  --font-heading: "Iowan Old Style", "Palatino Linotype", Palatino, Georgia, "Liberation Serif", serif;
  --gold: #f5c860;
  --pewter: #aab1c8;
  --marker: #6fe6f2;
  --miss: #ff9a8b;
  --near: #ff8fd0;
  --rule: #ffffff1f;
}

body { background: radial-gradient(120% 90% at 35% 35%, #1b1e3a, #0b0c18 70%) fixed; }

h1, h2, h3, p { margin: 0; }
h1, h2, h3 { font-family: var(--font-heading); font-weight: 400; }

.page { isolation: isolate; display: flex; flex-direction: column; min-height: 100dvh; max-width: 82rem; margin-inline: auto; padding: 0 clamp(0.75rem, 3vw, 2rem); background: none; }
.masthead { display: flex; flex-wrap: wrap; align-items: center; gap: 0 1rem; padding-block: 0.75rem; }
.masthead h1 { margin-inline-end: auto; color: var(--gold); font-size: 1.45rem; font-weight: 400; }
.eyebrow { color: var(--pewter); font-size: 0.75rem; letter-spacing: 0.12em; text-transform: uppercase; }

.bench {
  display: grid;
  grid-template: ". ." max(0px, 50dvh - 21.5rem) ". brief" ". score" ". controls" ". loupe" 1fr / minmax(0, 1fr) minmax(19rem, 25rem);
  gap: 1.1rem clamp(1rem, 4vw, 3.5rem);
}

.stage { grid-area: 1 / 1 / -1 / 2; place-self: start center; position: relative; width: min(100%, max(100dvh - 6rem, 18rem)); }

/* A finished window spills its light on the wall. */
.stage::before {
  content: "";
  position: absolute;
  inset: 6%;
  z-index: -1;
  border-radius: 50%;
  box-shadow: -2rem -1rem 6rem #4f8df766, 2rem -1rem 6rem #d867c055, 0 2rem 6rem #ffc45255;
  opacity: 0;
  transition: opacity 1.2s;
}

/* Handmade glass is never quite flat. The inset leaves out the rim, and matches the wheel's viewBox. */
.stage::after {
  content: "";
  position: absolute;
  inset: calc(100% * 28 / 256);
  border-radius: 50%;
  background: url(/ripples.svg) center / cover;
  mix-blend-mode: soft-light;
  pointer-events: none;
  display: none;
}

.stage.glowing::before { opacity: 1; }
.stage.glowing::after { display: block; opacity: 0.55; }

@media (max-width: 46rem) {
  .bench { grid-template: "brief" "stage" "controls" "score" "loupe" / minmax(0, 1fr); gap: 0.6rem; padding-bottom: 1.5rem; }
  .stage { grid-area: stage; width: min(100%, 58dvh); }
}

@media (prefers-reduced-motion: reduce) {
  *, ::before, ::after { animation: none !important; transition: none !important; }
}
