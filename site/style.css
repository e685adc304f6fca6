@import "stet/look";

@palette { color: #0f766e; gray: warm }

/* Each of these colors means one thing, all over the page. */
:root {
  --best: light-dark(#0f766e, #5eead4);
  --greedy: light-dark(#6d5bb3, #bcaef5);
  --trying: light-dark(#b45309, #fbbf24);
  --bad: light-dark(#be123c, #fb7185);
  --faint: light-dark(#cfc8bd, #4d4741);
  --table: light-dark(#f5f1ea, #151311);
  --font-heading: "Iowan Old Style", Charter, Georgia, "Liberation Serif", serif;
  --font-size: 14px;
}

html, body { background: var(--table) }

main {
  display: grid;
  grid-template-columns: minmax(0, 1fr);
  gap: 0.7rem;
  max-width: 92rem;
  margin: 0 auto;
  padding: 0.8rem 1.25rem 3rem;
}

.masthead {
  display: flex;
  flex-wrap: wrap;
  align-items: center;
  justify-content: space-between;
  gap: 0.5rem 1rem;
}

.tools { display: flex; gap: 0.25rem }

h1 { font-size: 1.75rem; line-height: 1.15 }
h2 { font-family: var(--font-heading); font-size: 1.2rem; line-height: 1.25 }
hgroup p { margin: 0 }

/* A picture's name may be a file's, which can be long and have no spaces. */
h2, p { overflow-wrap: anywhere }

.masthead hgroup { display: flex; flex: 1 1 22rem; flex-flow: row wrap; align-items: baseline; gap: 0 1rem }

.panel {
  display: grid;
  grid-template-columns: minmax(0, 1fr);
  align-content: start;
  gap: 0.6rem;
  padding: 0.75rem 0.9rem;
  border: 1px solid var(--border);
  border-radius: var(--radius);
  background: var(--card);
}

.panel > p { margin: 0 }
.panel hgroup p { font-size: 0.8rem }

.panel.inputs {
  grid-template-columns: minmax(0, 1fr) auto minmax(0, 1.6fr);
  align-items: center;
  gap: 0.5rem 0.35rem;
  padding-block: 0.5rem;
}

.panel.inputs.dropping { outline: 2px dashed var(--best) }
.panel.empty { padding-block: 4rem }

dialog:has(.drawer) { width: min(35rem, 90vw); max-width: none }

.unreadable { display: flex; align-items: center; justify-content: space-between; gap: 1rem }

.search { display: grid; grid-template-columns: minmax(0, 1fr); gap: 0.7rem }

.bench {
  display: grid;
  grid-template-columns: minmax(0, 1fr) minmax(0, 1fr) minmax(20rem, 0.85fr);
  gap: 0.7rem;
}

.closing { align-items: start }
.closing > section { grid-column: span 2 }

/* A stand-in for a photograph. Its sun is always round, which shows that nothing is squashed. */
.print {
  background:
    radial-gradient(circle closest-side at 76% 15%, #fffbeacc 62%, transparent 68%) 0 6px no-repeat,
    radial-gradient(90% 46% at 14% 106%, oklch(0.72 0.11 var(--hue)) 98%, transparent),
    radial-gradient(85% 44% at 92% 102%, oklch(0.77 0.11 var(--hue)) 98%, transparent),
    linear-gradient(oklch(0.81 0.1 var(--hue)), oklch(0.9 0.07 calc(var(--hue) + 25)));
  color: oklch(0.24 0.05 var(--hue));
}

@media (width < 75rem) {
  .panel.inputs { grid-template-columns: minmax(0, 1fr) auto }
}

@media (width < 62rem) {
  .bench { grid-template-columns: repeat(2, minmax(0, 1fr)) }
  .bench > aside { grid-column: 1 / -1 }
}

@media (width < 40rem) {
  main { padding-inline: 0.6rem }
  .panel { padding-inline: 0.55rem }
  .panel.inputs { display: flex; flex-wrap: wrap }
  .bench { gap: 0.5rem }
  .figures { margin-inline: 0; padding-inline: 0 }
}

@media (prefers-reduced-motion: reduce) {
  * { transition: none !important }
}

/* Both tables are dense, and their columns are as wide as their figures need. */
.figures { --row-background: var(--card); max-height: 34rem; font-size: 0.85rem }
.figures table { width: 100%; min-width: 0 !important; table-layout: auto }
.figures :is(col, th) { width: auto !important }
.figures td { height: auto; padding-block: 0.2rem; white-space: nowrap }
.figures td button { height: auto; min-height: 0; padding: 0; font-size: inherit }

/* The row on trial is this table's last, so its foot has to be in the window too. */
@media (width >= 62rem) {
  #attempts { max-height: clamp(10rem, 100dvh - var(--above), 34rem); --above: 34rem }
}

@media (width >= 75rem) {
  #attempts { --above: 30rem }
}

#attempts :is(th, td) { padding-inline: 0.25rem }
#attempts tr:has(.leader) { --row-background: color-mix(in oklab, var(--best) 16%, var(--card)) }
#attempts tr:has(.on-trial) { outline: 2px solid var(--trying); outline-offset: -2px }
