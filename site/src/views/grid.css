.week-grid { --lane: 19px; container: week / inline-size; }

.day {
  display: grid;
  grid-template-columns: 3.1rem minmax(0, 1fr) 8.4rem;
  column-gap: 0.6rem;
  padding-top: 21px;
  break-inside: avoid;
}

.day-name { display: grid; align-content: center; line-height: 1.25; }
.day-name small { color: var(--muted-foreground); font-size: 0.75rem; white-space: nowrap; }

.hours { padding-top: 0; margin-bottom: -2px; }
.scale { display: none; justify-content: space-between; }
.hours .scale { grid-column: 2; display: flex; }

.scale span {
  display: flex;
  justify-content: center;
  width: 0;
  white-space: nowrap;
  font-size: 0.68rem;
  font-variant-numeric: tabular-nums;
  color: var(--muted-foreground);
}

/* The ruling has a line for each lane and each hour, and a darker one every six hours. */
.plot {
  position: relative;
  height: calc(3 * var(--lane));
  outline: 1px solid var(--ruling-dark);
  background:
    linear-gradient(to left, var(--ruling-dark) 1px, transparent 0) 0 0 / 25% 100%,
    linear-gradient(to left, var(--ruling) 1px, transparent 0) 0 0 / calc(100% / 24) 100%,
    linear-gradient(to top, var(--ruling) 1px, transparent 0) 0 0 / 100% var(--lane),
    var(--card);
  user-select: none;
}

.duty-line { position: absolute; inset: 0; width: 100%; height: 100%; pointer-events: none; }
.duty-line path { fill: none; stroke: var(--pen); stroke-width: 1.5; vector-effect: non-scaling-stroke; }

.band { position: absolute; top: 0; bottom: 0; min-width: 2px; }
.gap { background: var(--hatch-gap), color-mix(in srgb, var(--road-paint) 30%, transparent); opacity: 0.45; }

/* An empty week is all gap, so its lanes have to show through well enough to draw on. */
.band.gap::after {
  content: "";
  position: absolute;
  inset: calc(var(--lane) - 1px) 0 var(--lane);
  border-block: 1px solid var(--pen);
}

/* The time after the week so far is no problem, so it's only dimmed. */
.remaining { background: color-mix(in srgb, var(--muted-foreground) 8%, transparent); }

.clash { background: var(--hatch-clash); }
.overrun { background: color-mix(in srgb, var(--over) 30%, transparent); }
.band.overrun { top: -4px; bottom: -4px; border-block: 4px solid var(--over); }

.bar {
  position: absolute;
  top: calc(var(--row) * var(--lane) + 2px);
  height: calc(var(--lane) - 5px);
  min-width: 2px;
  border-radius: 2px;
  background: var(--status);
  color: var(--on-status);
  container: bar / inline-size;
}

.bar > span {
  display: block;
  padding-inline: 4px;
  font-size: 0.66rem;
  line-height: calc(var(--lane) - 5px);
  white-space: nowrap;
  overflow: hidden;
  text-overflow: ellipsis;
}

/* Its lock hangs below the day, clear of that day's receipts. */
.signed-end { position: absolute; top: -6px; bottom: -4px; margin-left: -1px; border-left: 3px solid; pointer-events: none; }
.signed-end, .signed-key { color: var(--success); }
.signed-end :global(svg) { position: absolute; top: 100%; left: -8px; font-size: 13px; stroke-width: 3; }

.pin {
  --tone: var(--muted-foreground);
  position: absolute;
  top: -19px;
  height: calc(21px + var(--row) * var(--lane));
  border-left: 1px dotted var(--tone);
  pointer-events: none;
}

.pin.agrees { --tone: var(--success); }
.pin.contradicts { --tone: var(--clash); border-left-style: solid; }

.pin > button {
  position: absolute;
  left: -10px;
  display: grid;
  place-items: center;
  width: 19px;
  height: 17px;
  min-height: 0;
  padding: 0;
  border-radius: 4px;
  background: var(--card);
  color: var(--tone);
  font-size: 0.8rem;
  pointer-events: auto;
}

.pin.contradicts > button { background: var(--tone); color: var(--card); }

.pin::after {
  content: "";
  position: absolute;
  left: -4px;
  bottom: -3px;
  width: 7px;
  height: 7px;
  border: 1.5px solid var(--card);
  border-radius: 50%;
  background: var(--tone);
}

.totals { display: block; margin: 0; font-size: 0.72rem; line-height: var(--lane); }
.totals div { display: flex; justify-content: space-between; white-space: nowrap; }
.totals dt, .totals dd { font-size: inherit; }
.totals dt { display: flex; align-items: center; gap: 0.3rem; color: var(--muted-foreground); font-weight: 400; }
.totals dd { margin: 0; font-weight: 600; font-variant-numeric: tabular-nums; }

.legend .overrun { border-block: 2px solid var(--over); }

/* A bar that's too short for its words goes without. */
@container bar (max-width: 52px) {
  .bar > span { display: none; }
}

@container bar (max-width: 88px) {
  .bar .note { display: none; }
}

@container week (max-width: 600px) {
  .plot { --lane: 25px; }
  .day { grid-template-columns: minmax(0, 1fr); padding-top: 0.7rem; }
  .day-name { display: flex; align-items: baseline; gap: 0.4rem; }
  .hours { display: none; }
  .scale { display: flex; margin-bottom: 20px; }
  .signed-end :global(svg) { top: -14px; }
  .totals { display: flex; flex-wrap: wrap; gap: 0 0.6rem; margin-top: 0.3rem; }
  .totals div { gap: 0.3rem; }
}
