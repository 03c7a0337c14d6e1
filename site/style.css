@import "stet/look";

/* The green is a highway sign's. Each file of views has a style sheet of its own beside it. */
@palette { color: #0b6b45; gray: warm }

:root {
  --radius: 7px;
  --font-size: 15px;

  --desk: light-dark(#f3f0e8, #131311);
  --asphalt: #22262a;
  --road-paint: #f6c643;
  --highway-sign: #0b6b45;

  --pen: light-dark(#1d3a6b, #a9c4f5);
  --ruling: light-dark(#e2e8f0, #2d3138);
  --ruling-dark: light-dark(#b6c2d2, #4b525d);

  --unknown: light-dark(#b7791f, #e0a93b);
  --clash: light-dark(#8a3fc0, #c795f0);
  --over: light-dark(#cc2f26, #f4736b);
}

.is-rest { --row: 0; --status: light-dark(#bfe0d2, #2f5a4a); --on-status: light-dark(#123d2d, #dcf5ea); }
.is-driving { --row: 1; --status: light-dark(#24488a, #8fb2f2); --on-status: light-dark(#fff, #0e1c36); }
.is-work { --row: 2; --status: light-dark(#f0a55a, #d68f47); --on-status: #38200a; }

.app {
  --hatch-gap: repeating-linear-gradient(135deg, var(--unknown) 0 1px, transparent 1px 6px);
  --hatch-clash: repeating-linear-gradient(45deg, var(--clash) 0 2px, transparent 2px 5px);
  min-height: 100dvh;
  background: var(--desk);
}

.top-bar {
  display: flex;
  align-items: center;
  gap: 0.5rem;
  padding: 0.55rem max(1.25rem, 50% - 41rem) 0.8rem;
  color: #fff;
  background:
    repeating-linear-gradient(to right, var(--road-paint) 0 28px, transparent 28px 48px)
      0 calc(100% - 3px) / 100% 2px no-repeat,
    var(--asphalt);
}

.top-bar h1 { display: flex; align-items: center; gap: 0.6rem; margin: 0 auto 0 0; font-size: 1.1rem; }
.top-bar h1 svg { flex: none; color: var(--road-paint); font-size: 1.4rem; }

main {
  display: grid;
  grid-template-columns: minmax(0, 1fr);
  gap: 0.9rem;
  max-width: 84.5rem;
  margin-inline: auto;
  padding: 1rem 1.25rem 3rem;
}

.notice {
  display: flex;
  flex-wrap: wrap;
  align-items: center;
  gap: 0.5rem 1rem;
  padding: 0.45rem 0.5rem 0.45rem 1rem;
  border-radius: calc(var(--radius) * 1.4);
  background: color-mix(in srgb, var(--road-paint) 26%, var(--card));
}

.notice p { flex: 1 1 20rem; }

.heading { display: flex; flex-wrap: wrap; align-items: center; justify-content: space-between; gap: 0.5rem 2rem; }
.heading h2 { font-size: 1.4rem; }
.heading [role="tablist"] { gap: 2px; padding: 3px; border: 1px solid var(--border); border-radius: calc(var(--radius) * 1.4); background: var(--card); box-shadow: none; }
.heading [role="tab"] { flex: 1; justify-content: center; gap: 0.4rem; min-height: 2.1rem; margin: 0; padding: 0 0.9rem; border: 0; border-radius: var(--radius); box-shadow: none; font-weight: 600; }
.heading [role="tab"][aria-selected="true"] { background: var(--foreground); color: var(--card); }
.sections { display: grid; grid-template-columns: minmax(0, 1fr); gap: 0.9rem; margin: 0; padding: 0; }

.with-sidebar { display: grid; grid-template-columns: minmax(0, 1fr) 22.5rem; gap: 0.9rem; align-items: start; }
.with-sidebar > aside { display: grid; gap: 0.9rem; }

.panel {
  --background: var(--card);
  display: grid;
  grid-template-columns: minmax(0, 1fr);
  gap: 0.8rem;
  align-content: start;
  padding: 1rem;
  border: 1px solid var(--border);
  border-radius: calc(var(--radius) * 1.4);
  background: var(--card);
}

.panel > header { display: flex; flex-wrap: wrap; align-items: center; gap: 0.5rem; }
.panel > header > :first-child { margin-right: auto; }
h2, h3, h4, p { margin: 0; }
h3 { font-size: 1.05rem; }

.legend {
  display: flex;
  flex-wrap: wrap;
  gap: 0.2rem 1rem;
  margin: 0;
  padding: 0;
  list-style: none;
  font-size: 0.78rem;
  color: var(--muted-foreground);
}

.legend li { display: flex; align-items: center; gap: 0.35rem; margin: 0; }
.legend i { width: 1.1rem; height: 0.8rem; }

.facts { display: grid; gap: 0.3rem; margin: 0; padding: 0; list-style: none; font-size: 0.86rem; line-height: 1.35; }
.facts li { margin: 0; break-inside: avoid; }

.hint { color: var(--muted-foreground); font-size: 0.85rem; }
.swatch { flex: none; display: inline-block; width: 0.7em; height: 0.7em; border-radius: 2px; background: var(--status); }
.pair { display: grid; grid-template-columns: repeat(2, minmax(0, 1fr)); gap: 0.7rem; }
.choices { display: flex; width: 100%; }
.choices button { flex: 1; }
.apart { margin-right: auto; }

@media (max-width: 1080px) {
  .with-sidebar { grid-template-columns: minmax(0, 1fr); }
  .sidebar-first > aside { order: -1; }
}

@media (max-width: 640px) {
  main { padding-inline: 0.6rem; }
  .top-bar { gap: 0; padding-inline: 0.7rem 0.3rem; }
  .top-bar h1 { gap: 0.4rem; font-size: 0.9rem; line-height: 1.1; }
  .heading [role="tablist"] { width: 100%; }
  .heading [role="tab"] { padding-inline: 0.4rem; }
}

@media print {
  :root { --font-size: 12px; font-size: 12px; }
  .app { background: none; }
  .top-bar, .notice, .heading, .sidebar-first > aside { display: none; }
  main, .sections, .with-sidebar { display: block; padding: 0; }
}
