.brief { grid-area: brief; display: grid; grid-template-columns: 1fr auto; align-items: center; gap: 0.4rem; }
.brief p { grid-column: 1 / -1; }
.brief h2 { font-size: clamp(1.5rem, 3.2vw, 2.5rem); font-weight: 400; line-height: 1.1; }
.brief h2.long { font-size: clamp(1.05rem, 2vw, 1.6rem); }
.clue { color: var(--muted-foreground); font-size: 1.05rem; }

.score { grid-area: score; display: grid; gap: 0.75rem; }
.figures { display: grid; grid-template-columns: 1fr 1fr 1.15fr; gap: 0.5rem; margin: 0; padding-block: 0.75rem; border-block: 1px solid var(--rule); }
.figures dt { color: var(--muted-foreground); font-size: 0.85rem; }
.figures dd { margin: 0; font: 400 clamp(2.2rem, 4.4vw, 3.4rem) / 1.05 var(--font-heading); font-variant-numeric: lining-nums; }
#wanted, .won #pieces, .won [role="status"] { color: var(--gold); }
.missed #pieces, .missed [role="status"] { color: var(--miss); }
.figures :global(small) { color: var(--gold); font: 0.95rem var(--font-sans); white-space: nowrap; }
[role="status"] { font-size: 1rem; }

.tray { display: flex; margin: 0; padding: 0; list-style: none; color: var(--muted-foreground); font-size: 0.8rem; }
.tray li { flex: 0 1 2.4rem; display: grid; justify-items: center; gap: 0.2rem; margin: 0; }
.tray li::before { content: ""; width: 0.85rem; height: 0.85rem; border: 1.5px solid var(--gold); border-radius: 50%; }
.tray .planted { color: var(--foreground); }
.tray .planted::before { background: var(--gold); }
.tray .given::before { border-color: var(--pewter); background: var(--pewter); }
