.controls { grid-area: controls; display: grid; grid-template-columns: auto 1fr auto; gap: 0.5rem; align-content: start; }
.controls > button { height: 3.25rem; min-width: 3.25rem; touch-action: manipulation; }
.controls > .chosen { color: var(--marker); }
#main-button { font-size: 1.1rem; font-weight: 600; user-select: none; touch-action: none; }
.aids { grid-column: 1 / -1; display: flex; flex-wrap: wrap; gap: 0.25rem; align-items: center; }
.aids > :global(button) { gap: 0.3rem; padding-inline: 0.35rem; }
.segmented { display: flex; width: 100%; }
.segmented button { flex: 1; padding-inline: 0.5rem; }
