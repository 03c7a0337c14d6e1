.clock { gap: 0.5rem; padding-block: 0.8rem; }
.clock > header { flex-wrap: nowrap; }
hgroup { display: grid; gap: 0; }

.reading { display: grid; text-align: right; line-height: 1.2; white-space: nowrap; }
.reading b { font-size: 1.3rem; font-variant-numeric: tabular-nums; }
.reading span { font-size: 0.82rem; }
.reading.over { color: var(--over); }

.plot {
  position: relative;
  height: 6rem;
  margin-bottom: 1.3rem;
  border: solid var(--ruling-dark);
  border-width: 0 0 1px 1px;
  background: linear-gradient(to left, var(--ruling-dark) 1px, transparent 0) 0 0 / calc(100% / 7) 100%;
  cursor: crosshair;
  touch-action: pan-y pinch-zoom;
  user-select: none;
}

.plot.zoomed { touch-action: manipulation; }

svg { position: absolute; inset: 0; width: 100%; height: 100%; }
path, line { vector-effect: non-scaling-stroke; }
.used { fill: color-mix(in srgb, var(--pen) 22%, transparent); stroke: var(--pen); stroke-width: 1.5; }
.excess { fill: var(--over); }
.limit { stroke: var(--over); stroke-dasharray: 5 4; }

.short, .cursor { position: absolute; inset-block: 0; }
.short, .short-key { min-width: 2px; background: color-mix(in srgb, var(--road-paint) 55%, transparent); }
.cursor { border-left: 1px solid var(--foreground); }

.reset { position: absolute; bottom: -4px; margin-left: -4px; }
.reset, .legend .reset-key { width: 8px; height: 8px; border-radius: 50%; background: var(--success-mark); }
.legend .limit-key { height: 0; border-top: 1px dashed var(--over); }

.days { position: absolute; top: calc(100% + 4px); display: flex; width: 100%; }
.days span { flex: 1; text-align: center; font-size: 0.75rem; color: var(--muted-foreground); }

.short-rest { padding-left: 0.6rem; border-left: 4px solid var(--road-paint); font-size: 0.86rem; }
