.stars { display: inline-flex; gap: 0.1em; color: #5b6080; }
.stars span { display: flex; }
.earned { color: var(--gold); }
.earned :global(svg) { fill: currentColor; }
