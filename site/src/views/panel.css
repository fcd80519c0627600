.brief { grid-area: brief; display: grid; gap: 0.4rem; }
.brief h2 { font-size: clamp(1.5rem, 3.2vw, 2.5rem); font-weight: 400; line-height: 1.1; }
.clue { color: var(--muted-foreground); font-size: 1.05rem; }

.score { grid-area: score; display: grid; gap: 0.75rem; }
.figures { display: grid; grid-template-columns: 1fr 1fr; gap: 1rem; margin: 0; padding-block: 0.75rem; border-block: 1px solid var(--rule); }
.figures dt { color: var(--muted-foreground); font-size: 0.85rem; }
.figures dd { margin: 0; font: 400 clamp(2.2rem, 5vw, 3.75rem) / 1.05 var(--font-heading); font-variant-numeric: lining-nums; }
#wanted, .won #pieces, .won [role="status"] { color: var(--gold); }
.missed #pieces, .missed [role="status"] { color: var(--miss); }
