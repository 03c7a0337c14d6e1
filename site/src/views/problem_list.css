.problems {
  display: grid;
  gap: 0.6rem;
  max-height: 27rem;
  margin: 0;
  padding: 0;
  overflow-y: auto;
  list-style: none;
}

li {
  display: grid;
  gap: 0.2rem;
  margin: 0;
  padding: 0.55rem 0.6rem 0.6rem 1.2rem;
  border-radius: 4px;
  background: var(--hatch) 0 0 / 0.55rem 100% no-repeat, var(--muted);
  font-size: 0.86rem;
  line-height: 1.35;
}

.gap { --hatch: var(--hatch-gap); }
.clash { --hatch: var(--hatch-clash); }

h4 { font-size: 0.92rem; }
.evidence { color: var(--muted-foreground); font-style: italic; }
.answers { display: flex; flex-wrap: wrap; gap: 0.3rem; margin-top: 0.25rem; }
.answers button { gap: 0.3rem; padding-inline: 0.45rem; }
.answers button:not(.ghost, :hover) { background: var(--card); box-shadow: 0 0 0 1px var(--border); }

.remaining-time { gap: 0.3rem; }

.settled { display: flex; gap: 0.5rem; color: var(--success); font-size: 0.9rem; }
.settled :global(svg) { flex: none; font-size: 1.2rem; }
