.loupe { grid-area: loupe; align-self: start; display: flex; align-items: center; gap: 0.9rem; margin: 0; }
svg { flex: none; width: 4.75rem; height: 4.75rem; border: 2px solid var(--near); border-radius: 50%; background: #141a33; }
path { fill: var(--near); }
.magnified { stroke: #d9def2; stroke-width: 1.25px; vector-effect: non-scaling-stroke; }
figcaption { margin: 0; color: var(--muted-foreground); font-size: 0.9rem; }
strong { color: var(--near); }
