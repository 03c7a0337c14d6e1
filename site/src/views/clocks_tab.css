.scrubber { gap: 0.3rem; padding-block: 0.7rem; font-variant-numeric: tabular-nums; }

/* The thumb's middle lines up with the cursor on the charts below. */
.scrubber input { width: calc(100% + 16px); max-width: none; margin-inline: -8px; }
