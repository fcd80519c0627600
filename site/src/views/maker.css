/* site/layout.css has the grid, and the size of the circle. */
.maker { outline: none; }

.window { position: relative; container-type: inline-size; }
.window > svg { display: block; width: 100%; }
.kept { stroke: #d9def2; stroke-width: 0.6; }
.gone { stroke: var(--gold); stroke-width: 0.6; stroke-dasharray: 1.5 2.5; }

/* Two of these just touch on the 30-notch rim. */
.choice { position: absolute; translate: -50% -50%; display: grid; place-content: center; width: 8.8cqw; height: 8.8cqw; min-width: 0; min-height: 0; padding: 0; border-radius: 50%; color: #0a0b16; font-size: max(0.75rem, 2.6cqw); font-weight: 600; isolation: isolate; touch-action: manipulation; }
.choice::before { content: ""; position: absolute; inset: clamp(0px, 4.4cqw - 0.85rem, 1.2cqw); z-index: -1; border: 2px solid #0a0b16; border-radius: 50%; background: var(--pewter); }
.choice:hover::before { filter: brightness(1.25); }
.choice[aria-pressed="true"] { background: none; color: var(--gold); }
.choice[aria-pressed="true"]::before { border: 2px dashed var(--gold); background: #141a33; }

/* There's room for a message of two lines, so that nothing moves as it comes and goes. */
.total { grid-area: total; display: grid; grid-template-columns: auto 4.25rem minmax(0, 1fr); gap: 0.6rem; align-items: center; min-height: 2.1rem; }
.total input { width: 100%; text-align: center; }
.total p { color: var(--miss); font-size: 0.85rem; line-height: 1.2; }

.difficulty { grid-area: difficulty; display: grid; align-content: center; min-height: 5.25rem; border-block: 1px solid var(--rule); }
strong { color: var(--gold); font: 400 clamp(1.6rem, 3vw, 2.2rem) / 1.1 var(--font-heading); font-variant-numeric: lining-nums; }
.maker .over { color: var(--miss); font-size: 0.85rem; }

.fields { grid-area: fields; display: grid; gap: 0.9rem; align-content: start; }
.caption { display: flex; justify-content: space-between; align-items: baseline; }
small { color: var(--muted-foreground); font-size: 0.85rem; font-weight: 400; }
.buttons { display: flex; flex-wrap: wrap; gap: 0.5rem; margin-top: 0.2rem; }
.buttons > :global(button) { flex: auto; height: 2.75rem; }
