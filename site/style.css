@import "stet/look";
@import "./layout.css";

@palette { color: #f0c05a; gray: cool }

/* Stained glass is seen from a dark room, so the page is always dark. */
:root {
  --font-heading: "Iowan Old Style", "Palatino Linotype", Palatino, Georgia, "Liberation Serif", serif;
  --gold: #f5c860;
  --pewter: #aab1c8;
  --marker: #6fe6f2;
  --miss: #ff9a8b;
  --near: #ff8fd0;
  --rule: #ffffff1f;
}

html { background: #0b0c18; }
body { background: radial-gradient(75rem 45rem at 35% 20rem, #1b1e3a, #0b0c18) no-repeat; }

h1, h2, h3, p { margin: 0; }
h1, h2, h3 { font-family: var(--font-heading); font-weight: 400; }

.page { isolation: isolate; display: flex; flex-direction: column; background: none; }

.masthead { display: flex; flex-wrap: wrap; align-items: center; gap: 0 1rem; padding-block: 0.75rem; }
.masthead h1 { margin-inline-end: auto; color: var(--gold); font-size: 1.45rem; font-weight: 400; }
.masthead nav { display: flex; gap: 0.15rem; }
.masthead [aria-current="true"] { background: #ffffff14; color: var(--gold); }
.eyebrow { color: var(--pewter); font-size: 0.75rem; letter-spacing: 0.12em; text-transform: uppercase; }

/* A shared puzzle's words may be in any script, and have no space to break at. */
.words { min-width: 0; white-space: pre-wrap; overflow-wrap: anywhere; overflow: clip; overflow-clip-margin: 0.4em; }
dialog.confirm { overflow-wrap: anywhere; }

/* At the foot of a phone's screen, a message would cover the main button. */
.toasts { --toasts-inset: 4.75rem 0.75rem auto auto; }

.tools { display: flex; }

@media (prefers-reduced-motion: reduce) {
  *, ::before, ::after { animation: none !important; transition: none !important; }
}
