.brief { grid-area: brief; display: grid; grid-template-columns: 1fr auto; align-items: center; gap: 0.4rem; }
.brief p { grid-column: 1 / -1; }
.brief h2 { font-size: clamp(1.5rem, 3.2vw, 2.5rem); font-weight: 400; line-height: 1.1; }
.brief h2.long { font-size: clamp(1.05rem, 2vw, 1.6rem); }
.clue { color: var(--muted-foreground); font-size: 1.05rem; }

.score { grid-area: score; display: grid; gap: 0.75rem; }
.figures { display: grid; grid-template-columns: 1fr 1fr 1.15fr; gap: 0.5rem; margin: 0; padding-block: 0.75rem; border-block: 1px solid var(--rule); }
.figures dt { color: var(--muted-foreground); font-size: 0.85rem; }
.figures dd { margin: 0; font: 400 clamp(2.2rem, 4.4vw, 3.4rem) / 1.05 var(--font-heading); font-variant-numeric: lining-nums; }
#wanted, .won #pieces, .won [role="status"] { color: var(--gold); }
.missed #pieces, .missed [role="status"] { color: var(--miss); }
.figures :global(small) { color: var(--gold); font: 0.95rem var(--font-sans); white-space: nowrap; }
[role="status"] { font-size: 1rem; }

.tray { display: flex; margin: 0; padding: 0; list-style: none; color: var(--muted-foreground); font-size: 0.8rem; }
.tray li { flex: 0 1 2.4rem; display: grid; justify-items: center; gap: 0.2rem; margin: 0; }
.tray li::before { content: ""; width: 0.85rem; height: 0.85rem; border: 1.5px solid var(--gold); border-radius: 50%; }
.tray .planted { color: var(--foreground); }
.tray .planted::before { background: var(--gold); }
.tray .given::before { border-color: var(--pewter); background: var(--pewter); }

/* On a phone the figures go above the circle and the rest below, so that the game fits one screen. */
@media (max-width: 35.49rem), (max-width: 46rem) and (min-height: 32.01rem) {
  .brief { gap: 0.1rem 0.5rem; }
  .clue { font-size: 0.9rem; line-height: 1.35; }
  .score { display: contents; }
  /* The last column always has room for "106 goal 106", so no peg rewraps these and moves the circle. */
  .figures { grid-area: figures; grid-template-columns: 1fr 1fr minmax(6.75rem, 1.15fr); padding-block: 0.3rem 0; border-bottom: none; }
  .figures dt { font-size: 0.75rem; }
  .figures dd { font-size: 1.9rem; }
  [role="status"] { grid-area: status; font-size: 0.95rem; text-align: center; }
  .tray { grid-area: tray; justify-content: center; margin-block: 0.6rem; }
}

/* A small phone, either way up, has no height to spare. */
@media (max-height: 32rem), (max-width: 46rem) and (max-height: 40rem), (max-width: 22rem) and (max-height: 43rem) {
  .brief { gap: 0 0.4rem; }
  .brief p { line-height: 1.25; }
  .clue { font-size: 0.85rem; }
  .score { gap: 0.25rem; }
  .figures { padding-block: 0.2rem; }
  .figures dt { font-size: 0.75rem; line-height: 1.2; }
  .figures dd { font-size: 1.6rem; }
  [role="status"] { font-size: 0.85rem; line-height: 1.25; }
  .tray li { gap: 0.1rem; line-height: 1.1; }
}
