@import "stet/look";
@palette { color: #5fb8d6; gray: cool }

:root {
  --font-size: 0.875rem;
  --font-heading: "Iowan Old Style", Palatino, Georgia, serif;
  --sea: #07101f;
  --glass: #0a1526d9;
  --hairline: #9fc4ea26;
  --alarm: #ff7568;
  --essential: #ffab4d;
  --protected: #8af29a;
}

html, body { margin: 0; background: var(--sea); }
main { background: var(--sea); font-variant-numeric: tabular-nums; }
h1, h2, p, dl, dd { margin: 0; }
h1 { font-size: 1.75rem; font-weight: 400; line-height: 1.1; color: #f6ecd9; }
h2 { font-size: 1.05rem; font-weight: 400; color: #f6ecd9; }
.alarm, .alarm dd { color: var(--alarm); }

/* In a small window the panels come under the map. In a large one they float over the oceans. */
main { display: grid; grid-template-columns: repeat(auto-fit, minmax(min(100%, 22rem), 1fr)); }
.map { position: relative; grid-column: 1 / -1; height: min(72dvh, 90vw); overflow: clip; }
.map canvas { display: block; width: 100%; height: 100%; touch-action: none; }
.no-gpu { position: absolute; inset: 45% 0 auto; text-align: center; }
.controls, .board { display: flex; flex-direction: column; gap: 0.7rem; min-width: 0; padding: 1rem; }

/* On a tablet the report has a column of its own, since under the tools it would be out of sight. */
@media (min-width: 1000px) {
  main { grid-template-columns: repeat(auto-fit, minmax(min(33%, 22rem), 1fr)); }
  .west { display: contents; }
  .west .season-report { grid-area: 2 / 3; align-self: start; margin: 0.7rem 1rem; }
}

@media (min-width: 1100px) and (min-height: 600px) and (min-aspect-ratio: 3 / 2) {
  .map { position: fixed; inset: 0; height: auto; }
  .west { position: fixed; inset: max(3rem, 100vh - 35.25rem) auto 0.25rem 0.25rem; }
  .west { display: flex; flex-direction: column-reverse; pointer-events: none; }
  .west > * { pointer-events: auto; }
  .controls { flex: none; width: 19.5rem; }
  .board { position: fixed; right: 0.75rem; top: 0.75rem; width: 23.5rem; }
  .zoomed :is(.controls, .board) { border-radius: 14px; background: var(--glass); }

  /* The report keeps to the Pacific, where no marsh can be dug, and the title makes room for it. */
  .west .season-report { width: 14.25rem; margin: 0; font-size: 0.72rem; overflow-y: auto; }
  .west:has(.season-report) h1 { position: fixed; top: 0.5rem; font-size: 1.4rem; pointer-events: none; }
  .west:has(.season-report) .controls .muted { display: none; }
  .west:has(.season-report) .controls { padding-top: 0.5rem; }

  /* A long card can reach its own marsh, and mustn't take the pointer away from it. */
  main:not(.zoomed) .board { pointer-events: none; }
  .board > :not(.marsh-card) { pointer-events: auto; }
  html { font-size: max(100%, min(1.2vw, 1.9vh)); }
}

/* The scoreboard */
.board header { display: flex; align-items: center; justify-content: space-between; }
.counts { display: grid; grid-template-columns: repeat(6, 1fr); gap: 0; }
.counts > div { display: block; }
.counts > div:last-child { text-align: right; }
.counts dt, .ledger { color: var(--muted-foreground); }
.ledger { font-size: 0.75rem; }
.counts dd { font-size: min(0.9rem, 4vw); }
.counts dt { font-size: min(0.75rem, 3.3vw); }
.species-table { --row-background: transparent; border: 0; background: none; }
.species-table :is(th, td) {
  height: 1.8rem;
  padding: 0;
  border-color: var(--hairline);
  background: none;
  font-size: 0.8rem;
}
.species-table th:not(:first-child) { width: 22%; }
.species { width: auto; min-height: 0; padding: 0.1rem 0.6rem 0.1rem 0.4rem; border-radius: 1rem; }
.species { background: color-mix(in srgb, currentColor 9%, transparent); }
button.species:is(:hover, [aria-pressed="true"]) { box-shadow: inset 0 0 0 1px currentColor; }
.species::before {
  content: "";
  display: inline-block;
  width: 0.6rem;
  height: 0.6rem;
  margin-right: 0.45rem;
  border-radius: 0 70%;
  background: currentColor;
}

/* These match `plumage` in scene/flock.stet. */
.species.sora { color: #ffdc5e; }
.species.teal { color: #45e6cf; }
.species.sandpiper { color: #86a8ff; }
.species.knot { color: #f58fe8; }
.species.goose { color: #f2f4f8; }

.commands { display: flex; margin: -0.3rem -0.4rem -0.3rem 0; }
.legend { display: flex; justify-content: space-between; margin: 0; padding: 0; font-size: 0.75rem; }
.legend li { display: flex; align-items: center; gap: 0.35em; margin: 0; }
.legend li::before { content: ""; width: 1em; height: 1em; border: 2px solid; border-radius: 50%; }
.legend .refuge::before { border: 1px dashed; }
.legend .alarm::before { background: currentColor; scale: 0.6; }

.marsh-card { display: grid; gap: 0.3rem; padding-top: 0.7rem; font-size: 0.8rem; }
.marsh-card { border-top: 1px solid var(--hairline); }
.marsh-card label { display: flex; align-items: center; gap: 0.5rem; font: inherit; }
.marsh-card meter { flex: 1; }

/* The season's report. Each species has a line for its bars, and one for its figures. */
.season-report { margin: 0 1rem 0.5rem; padding: 0.4em 0.7em; font-size: 0.85rem; line-height: 1.25; }
.season-report { border: 1px solid var(--hairline); border-radius: 10px; background: #0e1b2f; }
.season-report { --arrived: #6fd3f2; --untouched: #a39d90; }
.season-report header { display: flex; align-items: center; justify-content: space-between; }
.season-report header button { margin: -0.2rem -0.4rem -0.2rem 0; }
.season-report > p { margin: 0.1em 0 0.4em; font-size: 1.02em; }
.scores { --row-background: transparent; border: 0; border-radius: 0; background: none; }
.scores :is(table, thead, tbody) { display: block; font-size: inherit; }
.scores tr { display: grid; grid-template-columns: 40fr 62fr 58fr 52fr; }
.scores tbody tr { padding: 0.22em 0; }
.scores tbody tr + tr { border-top: 1px solid var(--hairline); }
.scores :is(th, td) { height: auto; padding: 0; border: 0; background: none; font-size: inherit; }
.scores th { font-size: 0.92em; font-weight: 400; }
.scores th:first-child { position: absolute; clip-path: inset(50%); }
.scores td:first-child { display: flex; grid-column: 1 / -1; align-items: center; }
.scores :is(th, td):nth-child(2) { color: var(--arrived); }
.scores :is(th, td):nth-child(3) { color: var(--untouched); }
.scores th:is(:nth-child(2), :nth-child(3)) { text-decoration: underline 0.4em; }
.scores th { padding-bottom: 0.7em; text-underline-offset: 0.3em; }
.scores .species { width: 7.8em; padding: 0; background: none; }
.bars { display: grid; flex: 1; gap: 1px; }
.bars > * { height: 0.5em; border-radius: 0 2px 2px 0; }
.bars .arrived { background: var(--arrived); }
.bars .untouched { background: var(--untouched); }

/* The tools */
.controls .muted { margin-top: -0.4rem; font-size: 0.8rem; }
.advice { min-height: 2lh; }
.tools { display: grid; grid-template-columns: repeat(5, 1fr); width: 100%; background: #13233a; }
.tools button { flex-direction: column; gap: 0.15rem; height: auto; padding: 0.45rem 0; font-size: 0.8rem; }
.tools button[aria-pressed="true"] { color: var(--sea); background: #f6ecd9; }
.hint { font-size: 0.72rem; color: var(--muted-foreground); }
.droughts { font-size: 0.8rem; }
.toasts { --toasts-inset: auto 4.5rem 1rem auto; }
.tool-add canvas { cursor: crosshair; }
.on-marsh canvas { cursor: pointer; }
.crosshair { position: absolute; z-index: 2; display: flex; width: auto; min-height: 0; padding: 0; }
.crosshair { translate: -50% -50%; border-radius: 50%; font-size: 1.4rem; pointer-events: none; }
.crosshair:not(:focus) { opacity: 0; }
.crosshair::after {
  content: "Arrow keys, then Enter";
  position: absolute;
  top: 130%;
  left: 50%;
  translate: -50%;
  padding: 0 0.4em;
  border-radius: 0.4em;
  background: var(--glass);
  font-size: 0.7rem;
  white-space: nowrap;
}

/* Labels on the map */
.marker { position: absolute; aspect-ratio: 1; translate: -50% -50%; pointer-events: none; }
.marker button { position: absolute; inset: 0; width: 100%; min-height: 0; border-radius: 50%; }
.tags > * { position: absolute; pointer-events: none; }
.leader { height: 1px; background: #fffb; transform-origin: left; }

/* tags.stet sizes each tag for this typeface, and reads the size of its letters from the canvas. */
.tag, .map canvas { font-size: clamp(8px, 1.4vw, 0.7rem); }
.tag {
  z-index: 1;
  display: grid;
  place-content: center;
  border-radius: 0.4em;
  background: var(--glass);
  font-family: Arial, Helvetica, "Liberation Sans", Roboto, sans-serif;
  line-height: 1;
  white-space: nowrap;
}
.tag.ground, .tag.place { color: #f6ecd9; }
.tag.stranded { color: white; background: #b81f16; font-weight: 600; }
.tag.weather { color: #2a1a05; background: #f3d9a4; font-weight: 600; }
.threatened::before {
  content: "";
  position: absolute;
  inset: -25%;
  border: 3px dotted #f3d9a4;
  border-radius: 50%;
  animation: closing-in 1.6s ease-out infinite;
}
@keyframes closing-in { from { scale: 2.2; opacity: 0; } }
@media (prefers-reduced-motion) { .threatened::before { animation: none; } }
.essential { color: var(--essential); }
.protected { color: var(--protected); }

/* The placard */
.help[open] { display: grid; gap: 0.8rem; width: min(38rem, 92vw); background: #0e1b2f; }
.help > * { margin: 0; }
.help h2 + p { color: inherit; }
.help h2:focus { outline: none; }
