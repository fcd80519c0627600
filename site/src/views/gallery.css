.gallery { display: grid; gap: 1.75rem; padding-block: 1rem 3rem; }

.summary { display: flex; justify-content: center; align-items: center; gap: clamp(1rem, 4vw, 2.5rem); }
.summary h2 { font-size: clamp(1.5rem, 4vw, 2.5rem); }
.summary p { max-width: 24rem; margin-top: 0.3rem; }
.emblem { flex: none; width: clamp(7rem, 20vw, 11rem); }
#star-total { color: var(--gold); font-size: 1.1rem; }

h3 { margin-bottom: 0.75rem; padding-bottom: 0.4rem; border-bottom: 1px solid var(--rule); font-size: 1.3rem; }
h3 small { margin-inline-start: 0.5rem; color: var(--muted-foreground); font: 0.85rem var(--font-sans); }

.tiles { display: grid; grid-template-columns: repeat(auto-fill, minmax(clamp(6.5rem, 11vw, 8.5rem), 1fr)); gap: 0.25rem; }
.chapter-west_front .tiles { grid-template-columns: min(100%, 24rem); justify-content: center; }

.tile { display: grid; justify-items: center; align-content: start; gap: 0.1rem; padding: 0.6rem; border-radius: 0.75rem; font-size: 0.8rem; text-align: center; }
.tile:hover { background: #ffffff0d; }
.name { margin-top: 0.4rem; font: 1rem var(--font-heading); }
.badge { margin-top: 0.2rem; color: var(--marker); }

.shelf { outline: none; }
.shelved { display: grid; grid-template: 1fr auto / minmax(0, 1fr); }

/* A window has up to 562 panes, and the shelf has no limit. */
.shelved:nth-child(n + 17) { content-visibility: auto; contain-intrinsic-height: auto 15rem; overflow-clip-margin: 2rem; }

.shelf .name { display: -webkit-box; -webkit-box-orient: vertical; -webkit-line-clamp: 3; overflow: hidden; }
.remove { justify-self: center; color: var(--muted-foreground); }
