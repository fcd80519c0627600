.wheel {
  display: block;
  width: 100%;
  cursor: pointer;
  touch-action: none;
  user-select: none;
  -webkit-tap-highlight-color: transparent;
}

.wheel.finished { cursor: default; touch-action: auto; }

.stone { fill: #2b2d42; stroke: #8d7743; stroke-width: 0.8; }
.joint { stroke: #1b1c2d; stroke-width: 0.6; }
.plain-glass { fill: #141a33; stroke: #8d7743; stroke-width: 0.8; }

/* A notch lights at once and fades slowly, which gives the marker its trail. */
.notch { fill: #0a0b16; stroke: #8d7743; stroke-width: 0.5; transition: fill 0.9s ease-out; }
.notch.lit { fill: var(--marker); transition: none; }

.line { stroke: #d9def2; stroke-width: 0.5; animation: appear 0.3s; }
.dense .line { stroke-width: 0.35; }
.finished .line { stroke: #0d0c16; stroke-width: 1.3; transition: stroke 0.7s, stroke-width 0.7s; }
.finished.dense .line { stroke-width: 0.65; }
.lead { fill: none; stroke: #0d0c16; stroke-width: 2; }
.preview { stroke: var(--marker); stroke-width: 0.6; stroke-dasharray: 0.1 1.7; stroke-linecap: round; }

.jewel { fill: var(--gold); stroke: #0a0b16; stroke-width: 0.4; animation: drop 0.6s ease-out; }
.dense .jewel { scale: 0.75; transform-box: fill-box; transform-origin: center; }
.finished .jewel { fill: #fffbea; }
.cost { fill: var(--gold); stroke: #141a33; stroke-width: 1.6; paint-order: stroke; font-size: 6px; font-weight: 700; text-anchor: middle; }
.near-miss { fill: none; stroke: var(--near); stroke-width: 0.8; }

.hint { fill: #f5c86026; stroke: var(--gold); stroke-width: 1; stroke-dasharray: 2.4 2; animation: appear 0.4s; }
.peg { fill: var(--gold); stroke: #0a0b16; stroke-width: 0.8; animation: drop 0.25s ease-out; }
.peg.given { fill: var(--pewter); }

.marker { color: var(--marker); fill: currentColor; }
.marker.blocked { color: var(--pewter); }
.halo { opacity: 0.2; }
.sight { fill: none; stroke: currentColor; stroke-width: 1.2; }

@keyframes appear { from { opacity: 0; } }
@keyframes drop { from { r: 10px; opacity: 0.3; } }
