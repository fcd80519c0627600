/* A browser ignores the gradients in an SVG that has `display: none`. */
.stock { position: absolute; width: 0; height: 0; }

.frost { fill: #9db4ff; opacity: 0.09; }
.blooms .pane { animation: bloom 0.6s ease-out backwards; }

@keyframes bloom { from { opacity: 0; } }
