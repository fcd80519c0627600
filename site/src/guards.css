/* A move can shift the buttons below the main one, or open a dialog over it. */
.shielded :global(:is(.aids, dialog) button) { pointer-events: none; }
