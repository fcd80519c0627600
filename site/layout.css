/* Where things go, at each size of window. Every query on that size is in this sheet.

   There are three layouts. A rem is 16 pixels, unless the reader has enlarged the text.

                          under 35.5rem wide   up to 46rem   wider
     over 32rem high      upright              upright       wide
     up to 32rem high     upright              sideways      sideways

   - 46rem is about the least that holds the wide layout's panel beside a circle as large.
   - 32rem is more than a phone's height when it's held sideways, and less than when it's upright.
   - 35.5rem is the least that holds the sideways layout's panel beside the smallest circle.

   The limits that end in .01 or .49 are these same ones, from the other side.

   A view's own sheet styles it for the wide layout. A rule here that overrides one there has one
   more class in its selector, so the order of the sheets doesn't matter. */

/* ---- Wide: the circle is on the left, and a panel on the right. ---- */

/* The content is at most 78rem across. A peg can bring a scroll bar, which goes in the right margin,
   so that the circle doesn't move over for it. */
.page {
  --margin: max(clamp(0.75rem, 3vw, 2rem), (100vw - 78rem) / 2);
  padding: 0 max(0px, var(--margin) - (100vw - 100%)) 0 var(--margin);
}

/* Below this width, the margin is narrower than a scroll bar, so one is always there. */
@media (max-width: 36rem) {
  html { overflow-y: scroll; }
}

/* The bench and the maker share a grid, so the circle stays put wherever both have two columns. */
.bench, .maker {
  --panel-width: clamp(21rem, 33vw, 25rem);
  /* In a tall window this lowers the panel toward the circle's middle. */
  --above-panel: max(0px, 50dvh - 21.5rem);
  /* The circle has the window's height, less this much for everything else, down to its least. */
  --other-height: 6rem;
  --least-circle: 18rem;

  display: grid;
  grid-template: var(--above-panel) auto auto auto 1fr / minmax(0, 1fr) var(--panel-width);
  gap: 1.1rem clamp(1rem, 4vw, 3.5rem);
  /* Otherwise the browser would scroll to keep the tray still as the status wraps, and move the circle. */
  overflow-anchor: none;
}

.bench { grid-template-areas: ". ." ". brief" ". score" ". controls" ". loupe"; }
.maker { grid-template-areas: ". ." ". brief" ". total" ". difficulty" ". fields"; }

.bench .stage, .maker .window {
  grid-area: 1 / 1 / -1 / 2;
  place-self: start center;
  width: min(100%, max(100dvh - var(--other-height), var(--least-circle)));
}

/* ---- Sideways: the same two columns, with little height. ---- */

@media (min-width: 35.5rem) and (max-height: 32rem) {
  .page .masthead { padding-block: 0.25rem; }

  .bench, .maker {
    /* The panel gives way first, to leave 18.25rem for the circle and the gap. */
    --panel-width: clamp(18.5rem, 100% - 18.25rem, 25rem);
    --other-height: 3.25rem;
    --least-circle: 16rem;

    grid-template-rows: auto auto auto 1fr;
  }

  .bench { grid-template-areas: ". brief" ". score" ". controls" ". loupe"; gap: 0.3rem 1rem; }
  .maker { grid-template-areas: ". brief" ". total" ". difficulty" ". fields"; gap: 0.4rem 1rem; }

  /* The masthead tightens to stay on one row. The circle can't use all of a window's height here,
     so the game, which is about 24rem high, goes in the middle of it. */
  @media (max-width: 46rem) {
    .page .masthead { column-gap: 0.25rem; }
    .page .masthead h1 { font-size: 1.15rem; }
    .page .masthead nav button { padding-inline: 0.5rem; }
    .bench { padding-top: max(0px, (100dvh - 24rem) / 2); }
  }
}

/* ---- Upright: one column, with the figures above the circle and the rest below it. ---- */

@media (max-width: 35.49rem), (max-width: 46rem) and (min-height: 32.01rem) {
  .page .masthead { padding-block: 0.15rem 0.25rem; }
  .page .masthead nav { order: 1; width: 100%; }
  .page .masthead nav button { flex: 1; }

  .bench {
    --other-height: 22.5rem;
    /* The circle stops at 16rem, unless that leaves the rest less than they need to fit the first
       screen. Then it goes on down to the 220 pixels that README.md promises. */
    --least-other-height: 18.75rem;
    --least-circle: clamp(13.75rem, 100dvh - var(--least-other-height), 16rem);

    grid-template: "brief" "figures" "stage" "status" "controls" "tray" "loupe" / minmax(0, 1fr);
    gap: 0.25rem;
    padding-bottom: 1.5rem;
  }

  /* A long title takes more lines, and so do all the words on the narrowest phones. */
  .bench:has(h2.long) { --other-height: 25rem; }

  @media (max-width: 21rem) {
    .bench { --least-other-height: 21rem; }
  }

  .bench .stage { grid-area: stage; width: clamp(var(--least-circle), 100dvh - var(--other-height), 100%); }
  .page .brief { gap: 0.1rem 0.5rem; }
  .page .clue { font-size: 0.9rem; line-height: 1.35; }
  .page .score { display: contents; }
  /* The last column always has room for "106 goal 106", so no peg rewraps these and moves the circle. */
  .page .figures { grid-area: figures; grid-template-columns: 1fr 1fr minmax(6.75rem, 1.15fr); padding-block: 0.3rem 0; border-bottom: none; }
  .page .figures dt { font-size: 0.75rem; }
  .page .figures dd { font-size: 1.9rem; }
  .score [role="status"] { grid-area: status; font-size: 0.95rem; text-align: center; }
  .page .tray { grid-area: tray; justify-content: center; margin-block: 0.6rem; }
}

/* ---- Adjustments that cut across the two phone layouts. ---- */

/* A narrow window, either way up. */
@media (max-width: 46rem) {
  /* The maker needs a circle whose pegs can be tapped, and may scroll. So it has one column even
     where the bench is sideways, and its circle isn't where the studio's was. */
  .maker {
    --other-height: 24rem;
    --least-circle: 20rem;

    grid-template: "brief" "window" "total" "difficulty" "fields" / minmax(0, 1fr);
    gap: 0.4rem;
    padding-bottom: 1.5rem;
  }

  .maker .window { grid-area: window; margin-block: -0.6rem; }

  /* A small circle needs bolder lines. A finished window has its own. */
  .wheel:not(.finished) .line { stroke-width: 0.7; }
  .wheel.dense:not(.finished) .line { stroke-width: 0.5; }
  .wheel .preview { stroke-width: 1; stroke-dasharray: 0.1 2.2; }
  .wheel .cost { font-size: 9px; }

  .help .keys { display: none; }
}

/* Any window that isn't wide. */
@media (max-width: 46rem), (max-height: 32rem) {
  .maker .difficulty { min-height: 3.4rem; }
  .maker .fields { gap: 0.4rem; }
  .maker label { gap: 0.15rem; }
}

/* A window with no height to spare: any that's sideways, and an upright one of up to 40rem. The
   words take more lines at 22rem across, so there it's up to 43rem. */
@media (max-height: 32rem), (max-width: 46rem) and (max-height: 40rem), (max-width: 22rem) and (max-height: 43rem) {
  .page .brief { gap: 0 0.4rem; }
  .page .brief p { line-height: 1.25; }
  .page .clue { font-size: 0.85rem; }
  .page .score { gap: 0.25rem; }
  .page .figures { padding-block: 0.2rem; }
  .page .figures dt { font-size: 0.75rem; line-height: 1.2; }
  .page .figures dd { font-size: 1.6rem; }
  .score [role="status"] { font-size: 0.85rem; line-height: 1.25; }
  .page .tray li { gap: 0.1rem; line-height: 1.1; }
  .page :is(.controls, .aids) { row-gap: 0.2rem; }
  .page .controls > button { height: 2.75rem; min-width: 2.75rem; }
}
