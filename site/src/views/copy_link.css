.offer:not(.sr-only) { order: 1; display: grid; gap: 0.25rem; width: 100%; margin-top: 0.25rem; }
p { color: var(--muted-foreground); font-size: 0.85rem; }
input { width: 100%; color: var(--pewter); text-overflow: ellipsis; scroll-margin: 0.75rem; }
