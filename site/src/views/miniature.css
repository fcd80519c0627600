.miniature { display: block; width: 100%; border-radius: 50%; }
.miniature.lit { box-shadow: 0 0 1.75rem #8f8cff40; }
.backing { fill: #141a33; stroke: #3a3d58; stroke-width: 3; }
.leading { fill: none; stroke: #454c75; }
.lit .backing { stroke: #8d7743; }
.lit .leading { stroke: #0d0c16; }
