.help { display: grid; gap: 0.9rem; width: min(40rem, 100% - 1.5rem); max-width: none; border: 1px solid #8d774388; background: #14172c; font-size: 0.98rem; }
.help > * { margin: 0; }
h2 { color: var(--gold); font-size: clamp(1.7rem, 6vw, 2.4rem); text-align: center; outline: none; }
.lede { color: var(--muted-foreground); text-align: center; }
strong { color: var(--gold); font-weight: 600; }

.examples, .twist { display: grid; grid-template-columns: repeat(6, 1fr); gap: clamp(0.3rem, 2vw, 0.9rem); align-items: center; }
.twist p { grid-column: 2 / -1; }
figure { margin: 0; }
figcaption { margin-top: 0.15rem; color: var(--foreground); font: 1.35rem var(--font-heading); font-variant-numeric: lining-nums; text-align: center; }
.examples figure:last-child figcaption { color: var(--gold); }

.keys { display: grid; grid-template-columns: 1fr 1fr; gap: 0 2rem; font-size: 0.85rem; }

/* On a small screen the help scrolls, and the way out stays in sight. */
.primary { position: sticky; bottom: 0; box-shadow: 0 1rem 0 1.5rem #14172c; height: 2.9rem; font-size: 1.05rem; font-weight: 600; }

@media (hover: none) and (pointer: coarse) {
  .keys { display: none; }
}
