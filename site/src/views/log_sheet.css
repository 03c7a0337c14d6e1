.sheet {
  gap: 1rem;
  padding: clamp(1rem, 3vw, 2rem);
  border-radius: 2px;
  box-shadow: 0 2px 14px #0002;
  color: var(--foreground);
  overflow-wrap: anywhere;
  print-color-adjust: exact;
}

.sheet > header { padding-bottom: 0.7rem; border-bottom: 3px double var(--foreground); }
h3 { font: 700 1.55rem/1.2 Georgia, "Times New Roman", serif; }
h4, dt { font-size: 0.7rem; font-weight: 700; letter-spacing: 0.07em; text-transform: uppercase; }
h4 { padding-bottom: 0.2rem; border-bottom: 1px solid var(--ruling-dark); break-after: avoid; }
section { display: grid; gap: 0.5rem; align-content: start; }

.stamp {
  padding: 0.1rem 0.8rem;
  border: 3px double;
  border-radius: 6px;
  color: var(--muted-foreground);
  font-size: 1.2rem;
  font-weight: 800;
  letter-spacing: 0.12em;
  text-transform: uppercase;
  rotate: -5deg;
}

.stamp.signed { color: var(--success); }
.stamp.in-part { font-size: 0.9rem; letter-spacing: 0.06em; rotate: -2deg; }

dl { display: flex; flex-wrap: wrap; gap: 0.5rem 2rem; margin: 0; }
dl > div { display: block; }
dt { color: var(--muted-foreground); }
dd { margin: 0; }
.week-totals { justify-content: space-around; font-weight: 600; }

/* The sheet is for reading, so a stray touch doesn't draw on it. */
.grid { pointer-events: none; }

.halves { display: grid; grid-template-columns: repeat(auto-fit, minmax(min(17rem, 100%), 1fr)); gap: 1rem 2rem; }
.remarks { display: inline; white-space: pre-wrap; font-size: 0.9rem; }
.remarks ins { background: none; color: inherit; font-style: italic; text-decoration: underline dashed; }
.not-signed { padding-inline: 0.3rem; border: 1px dashed; border-radius: 3px; font-size: 0.72rem; font-style: italic; white-space: nowrap; }
.periods { display: block; columns: 2 17rem; column-gap: 2rem; }
.periods li { margin-bottom: 0.15rem; }
.caution { padding-left: 0.7rem; border-left: 4px solid var(--unknown); font-size: 0.86rem; font-weight: 600; line-height: 1.35; break-inside: avoid; }
.disagrees { color: var(--clash); }

footer { display: grid; gap: 0.2rem; padding-top: 0.8rem; border-top: 3px double var(--foreground); break-inside: avoid; }

.signatures { display: grid; grid-template-columns: repeat(auto-fit, minmax(min(22rem, 100%), 1fr)); gap: 0.4rem 2rem; }
.signatures > div { display: grid; gap: 0.2rem; align-content: start; break-inside: avoid; }

.signature {
  width: min(24rem, 100%);
  min-height: 3rem;
  border-bottom: 1px solid var(--foreground);
  color: var(--pen);
  font: italic 2rem/3rem "Segoe Script", "Snell Roundhand", "Brush Script MT", Georgia, serif;
}

@media print {
  .sheet { padding: 0.5rem; border: 0; box-shadow: none; }
}
