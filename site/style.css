@import "stet/look";
@palette { color: #f0b866; gray: cool; }

html, body { margin: 0; height: 100%; overflow: hidden; background: #1c1b29; }
main {
  position: fixed; inset: 0; overflow: hidden; background: none;
  display: grid; grid-template: auto minmax(0, 1fr) auto / minmax(0, 1fr);
}
canvas { position: absolute; inset: 0; width: 100%; height: 100%; touch-action: none; }
main > .alert { position: absolute; margin: 1rem; }

main { color: #f6efe2; user-select: none; -webkit-user-select: none; }
canvas { cursor: crosshair; }
canvas.looking { cursor: grab; }
.crosshair {
  position: absolute; display: flex; translate: -50% -50%; font-size: 1.5rem;
  filter: drop-shadow(0 0 2px #000); pointer-events: none;
}
.zoom { position: absolute; right: 0; bottom: 0; }

main > header {
  position: relative; grid-row: 1; margin: 0.6rem 0.6rem 0.2rem; display: flex; align-items: start;
  justify-content: space-between; gap: 0.4rem; font-size: 0.82rem; pointer-events: none;
}
.story, .tally { margin: 0; padding: 0.5rem 0.8rem; border-radius: 0.7rem; background: #141a35a6; }
.story { display: grid; grid-template-columns: 1fr auto; align-items: baseline; gap: 0 1rem; width: 27rem; }
.story > * { margin: 0; }
.story h1, .year { font: 1.25rem Georgia, serif; white-space: nowrap; }
.year { color: #ffd9a0; }
.story [role="status"], .story [role="alert"] { grid-column: 1 / -1; }
.story [role="alert"] { margin-top: 0.3rem; color: #ffb4a0; font-weight: 600; }
.time-row { grid-column: 1 / -1; display: flex; align-items: center; gap: 0.7rem; pointer-events: auto; }
.time-row button { margin-right: -0.4rem; font-size: inherit; }

/* The slider is unseen, over the parts that are drawn. */
.timeline { position: relative; flex: 1; height: 1.75rem; }
.timeline:has(:focus-visible) .goal { outline: 2px solid #f0b866; outline-offset: 2px; }
.timeline::before, .timeline > div { content: ""; position: absolute; top: 50%; translate: 0 -50%; }
.timeline::before { width: 100%; height: 4px; background: #fff5; }
.timeline .past { height: 4px; background: #f0b866; }
.timeline .goal { width: 12px; height: 12px; margin-left: -6px; border-radius: 50%; background: #ffd9a0; }
.timeline .mark { width: 2px; height: 18px; margin-left: -1px; background: #8fe3ff; }
.timeline input {
  position: absolute; inset: 0; width: 100%; height: 100%; min-height: 0; margin: 0; opacity: 0;
  cursor: pointer; touch-action: none;
}
.year, .tally { font-variant-numeric: lining-nums tabular-nums; }
.tally div { display: flex; justify-content: space-between; gap: 1.2rem; white-space: nowrap; }
.tally dt, .tally dd { margin: 0; color: inherit; font: inherit; }
.tally div:last-child { margin-top: 2px; border-top: 1px solid #fff4; color: #ffd9a0; }

/* Being sticky, the handle follows the water only as far as its rail, from the header to the footer. */
.water-rail { grid-row: 2; justify-self: end; margin-right: 0.5rem; }
.water-handle {
  position: sticky; top: calc(var(--water-line) - 14px); height: 28px;
  display: flex; align-items: center; gap: 0.2rem; padding: 0 0.7rem 0 0.45rem;
  border-radius: 1rem; background: #d8fbf6; color: #083a4a; box-shadow: 0 2px 10px #0006;
  font-size: 0.8rem; font-weight: 600; cursor: ns-resize; touch-action: none;
}

/* Only the buttons take the pointer, so that one can draw right up to them. */
main > footer {
  position: relative; grid-row: 3; margin: 2px 0 0.5rem; display: grid; justify-items: center; gap: 0.3rem;
  pointer-events: none;
}
.hint {
  margin: 0 1rem; padding: 0.15rem 0.7rem; border-radius: 0.7rem; background: #14131f;
  font-size: 0.82rem; text-align: center;
}
.toolbar { display: flex; flex-wrap: wrap; justify-content: center; gap: 0.4rem; }
.toolbar > div {
  display: flex; gap: 2px; padding: 3px; pointer-events: auto;
  border: 1px solid #fff2; border-radius: 0.7rem; background: #14131fd9;
}
.toolbar button[aria-pressed="true"] { background: #f0b866; color: #2a1a08; }
dl.shortcuts > * { padding-block: 0.07rem; }

/* It's as wide whichever way it reads, so that the other buttons stay where they are. */
.toolbar .woods { min-width: 11em; }

@media (max-width: 1100px) {
  .toolbar > div > button:not(.icon) { flex-direction: column; gap: 0; padding: 0.2rem 0.7rem; font-size: 0.7rem; }
  .toolbar .woods { min-width: 9.5em; }
}
/* Here the toolbar makes way for the zoom buttons. */
@media (700px < width <= 860px) {
  .toolbar { margin-right: 7rem; }
}
@media (max-width: 700px) {
  .zoom { display: none; }
  main > header { flex-direction: column; align-items: stretch; font-size: 0.72rem; }
  .story { width: auto; }
  .story h1, .year { font-size: 1.05rem; }
  .tally { display: grid; grid-template-columns: 1fr 1fr; gap: 0 1rem; font-size: 0.62rem; }
  .tally div, .tally div:last-child { gap: 0.3rem; margin: 0; border: 0; }
}
@media (max-height: 480px) {
  .hint { display: none; }
  main > header { margin: 0.2rem; font-size: 0.6rem; line-height: 1.15; }
  .story, .tally { padding: 0.2rem 0.5rem; }
  .story { width: 16rem; }
  .timeline, .time-row button { height: 1.25rem; min-height: 0; }
  .story h1, .year { font-size: 0.8rem; }
}
