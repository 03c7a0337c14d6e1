.overruns { display: grid; gap: 0.5rem; margin: 0; padding: 0; list-style: none; }

.overruns li {
  display: grid;
  margin: 0;
  padding-left: 0.7rem;
  border-left: 4px solid var(--over);
  font-size: 0.86rem;
  line-height: 1.35;
  break-inside: avoid;
}

.overruns small { display: block; color: var(--muted-foreground); }
.overruns b { color: var(--over); }

/* It's drawn as a highway sign, with a white line just inside its edge. */
.sign {
  display: grid;
  gap: 0.15rem;
  padding: 1rem 1.2rem;
  border-radius: 12px;
  outline: 2px solid #fff;
  outline-offset: -7px;
  background: var(--highway-sign);
  color: #fff;
  break-inside: avoid;
}

.sign.unknown { background: #565d62; }
.sign h3 { font-size: 0.78rem; letter-spacing: 0.09em; text-transform: uppercase; }
.sign strong { font-size: 1.6rem; line-height: 1.2; }
.sign p { font-size: 0.86rem; line-height: 1.35; }

.sign .no-room {
  margin-block: 0.25rem;
  padding: 0.4rem 0.6rem;
  border-radius: 6px;
  background: #ffd54a;
  color: #1c1c1c;
  font-weight: 700;
}

.time-left { padding: 0.7rem 1rem; font-size: 0.82rem; }
