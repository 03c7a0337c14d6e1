/* A finger draws sideways, and still scrolls the page up and down. Zoomed in, it only moves the view. */
.surface { position: absolute; inset: 0; cursor: crosshair; touch-action: pan-y pinch-zoom; }
.surface.zoomed { touch-action: manipulation; }
.surface.locked { cursor: default; }

/* It veils the lanes that the stroke will replace. */
.preview {
  position: absolute;
  inset-block: 0;
  z-index: 2;
  border-inline: 1px solid var(--pen);
  background:
    linear-gradient(var(--status), var(--status)) 0 calc(var(--row) * var(--lane) + 2px) / 100%
      calc(var(--lane) - 5px) no-repeat,
    color-mix(in srgb, var(--card) 85%, transparent);
  pointer-events: none;
}

output {
  position: absolute;
  bottom: calc(100% + 2px);
  padding: 0 0.4rem;
  border-radius: 4px;
  background: var(--foreground);
  color: var(--card);
  font-size: 0.78rem;
  white-space: nowrap;
}

.late output { right: 0; }
