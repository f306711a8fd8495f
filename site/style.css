@import "stet/look";

@palette { color: #e0b05c; gray: cool }

:root {
  --font-heading: "Iowan Old Style", "Palatino Linotype", Palatino, Georgia, serif;
  --radius: 9px;
  --wall: #0b171c;
  --panel: #13262d;
  --line: #27444d;
  --brass: #e0b05c;
  --cream: #fbf1dc;
  --faint: #9db8bd;
  --alarm: #ff8a7d;
  --good: #6fdcb8;
}

/* Neither a scroll bar's coming nor the browser's own scrolling may shift the board. */
html { overflow-y: scroll; overflow-anchor: none }

body {
  min-height: 100dvh;
  background: radial-gradient(120% 90% at 35% 20%, #14292f, var(--wall)) var(--wall);
}

/* The frame */

.page {
  /* The board is as wide as it can be while it and its tools fit the window's height. app.stet sets
     --picture-ratio, from the width and the height in picture/layout.stet. */
  --board-width: max(44rem, (100dvh - 11.5rem) * var(--picture-ratio));

  max-width: calc(var(--board-width) + 23rem);
  margin-inline: auto;
  padding: 0 1rem;
  background: none;
  color: var(--cream);
}

.page > header {
  display: flex;
  flex-wrap: wrap;
  align-items: center;
  gap: 0.25rem 1.25rem;
  padding-block: 0.65rem;
}

.page > main {
  display: grid;
  grid-template-columns: minmax(0, 1fr) 19.5rem;
  gap: 1.25rem;
  align-items: start;
  padding-bottom: 0.5rem;
}

.bench, aside { display: grid; grid-template-columns: minmax(0, 1fr); gap: 0.75rem }

h1 { display: flex; align-items: center; gap: 0.5rem; margin: 0; font-size: 1.5rem }
h1 svg { width: 1.75rem; height: 1.75rem; color: var(--brass) }

nav, .extras { display: flex; align-items: center; gap: 0.15rem }
.extras { margin-inline-start: auto }

.brief h2 { margin: 0; font: 700 1.55rem var(--font-heading) }
.brief, .opening, .news { display: grid; gap: 0.3rem }
.news:not(:has(p, li)) { display: none }
.brief p { margin: 0; color: var(--faint); font-size: 0.88rem; line-height: 1.4 }

.standing {
  display: flex;
  flex-wrap: wrap;
  gap: 0.3rem;
  margin: 0.15rem 0 0;
  padding: 0;
  list-style: none;
}

.standing:empty { display: none }

.standing li {
  display: flex;
  align-items: center;
  margin: 0;
  padding: 0.1rem 0.6rem;
  border: 1px solid var(--line);
  border-radius: 1rem;
  color: var(--brass);
  font-size: 0.78rem;
}

.standing svg { width: 1em; height: 1em; margin-inline-end: 0.3em }
.standing .met, .met svg { color: var(--good) }
.tally { color: var(--brass); font-variant-numeric: tabular-nums }

.next {
  display: flex;
  align-items: center;
  justify-content: space-between;
  margin: 0;
  padding: 0.55rem 0.9rem;
  border: 1px solid #2c8a76;
  border-radius: 12px;
  background: #123631;
  color: var(--cream);
  text-decoration: none;
}

a.next:hover { border-color: var(--good) }
.next small { display: block; color: var(--good) }

/* The pegboard */

.pegboard {
  position: relative;
  padding: 7px;
  border-radius: 14px;
  background: linear-gradient(160deg, #8b5e34, #5d3b1e 45%, #7a5029);
  box-shadow: inset 0 1px 0 #ffffff40, 0 14px 34px #0008;
}

.pegboard canvas { display: block; width: 100%; aspect-ratio: var(--picture-ratio); border-radius: 8px }

.pegboard :is(.zoomable-fit, .zoomable-picture) { width: 100% }
.pegboard .zoomable-frame { border-radius: 8px }

/* A glide would lag behind a held arrow or a pinch, and go on under the next press. */
.pegboard .steered .zoomable-picture { transition: none }

.replay-tag {
  position: absolute;
  inset: 1.1rem auto auto 50%;
  translate: -50%;
  margin: 0;
  padding: 0.25rem 0.9rem;
  border-radius: 2rem;
  background: #b8342a;
  font-size: 0.8rem;
  font-weight: 700;
  letter-spacing: 0.12em;
  text-transform: uppercase;
  pointer-events: none;
}

/* The seal comes down on the board as it's earned, and then gets out of the way. */

.stamp {
  position: absolute;
  inset: 0;
  display: grid;
  place-items: center;
  overflow: hidden;
  pointer-events: none;
}

.stamp .wax-seal { font-size: min(4rem, 9vw); opacity: 0; animation: stamp 2.4s }

@keyframes stamp {
  0% { opacity: 0; scale: 3; animation-timing-function: ease-in }
  10%, 75% { opacity: 1; scale: 1 }
  100% { opacity: 0; scale: 1 }
}

@media (prefers-reduced-motion: reduce) { .stamp { display: none } }

.pegboard canvas.building { cursor: crosshair; touch-action: none }

/* The tools */

.toolbox { display: flex; flex-wrap: wrap; align-items: center; gap: 0.5rem }
.tools { display: flex; flex: 1 1 30rem; gap: 0.35rem }
.history { display: flex; margin-inline-start: auto }

.tool {
  --tint: var(--cream);

  flex: 1 1 0;
  flex-direction: column;
  gap: 0.1rem;
  max-width: 7rem;
  min-width: 0;
  height: 3.4rem;
  padding: 0;
  border: 1px solid var(--line);
  background: var(--panel);
  font-size: 0.8rem;
}

.tool svg { width: 1.35rem; height: 1.35rem; color: var(--tint) }
.tool:hover { border-color: var(--tint) }

.tool[aria-pressed="true"] {
  border-color: var(--tint);
  background: var(--tint);
  color: var(--wall);
  font-weight: 650;
}

.tool[aria-pressed="true"] svg { color: inherit }
.tool-ramp, .tool-rocker { --tint: var(--brass) }
.tool-zigzag { --tint: #6fdcb8 }
.tool-spiral { --tint: #c3a6ff }
.tool-bowl { --tint: #7cc4ff }
.tool-crossing { --tint: var(--alarm) }

.notes {
  display: flex;
  flex-wrap: wrap;
  justify-content: space-between;
  gap: 0 1rem;
  margin-top: -0.3rem;
  font-size: 0.83rem;
}

.notes p { margin: 0 }
.hint { color: var(--faint) }

.settings {
  display: grid;
  grid-template-columns: 3fr 2fr;
  gap: 0.5rem;
  margin: 0;
  padding: 0.75rem 0 0;
  border: 0;
  border-top: 1px solid var(--line);
  border-radius: 0;
}

.settings label { color: var(--faint); font-size: 0.78rem; font-weight: 400 }

/* The run */

.rewind { display: grid }
.rewind p { margin: 0; color: var(--faint); font-size: 0.78rem; line-height: 1rem }
.rewind .active { color: var(--brass); font-weight: 650 }
.rewind input { width: 100%; height: 1.5rem; min-height: 0; margin: 0 }

.controls { display: grid; grid-template-columns: 1fr auto auto auto; gap: 0.5rem }
.controls :is(.skip-or-replay, .speeds) { grid-column: 1 / -1; width: 100% }
.controls .speeds button { flex: 1 }

.figures {
  display: grid;
  grid-template-columns: repeat(3, 1fr);
  gap: 0.5rem;
  margin: 0;
  text-align: center;
}

.figures dt { color: var(--faint); font-size: 0.78rem }
.figures dd { margin: 0; font-size: 1.3rem; font-weight: 650; font-variant-numeric: tabular-nums }
.whereabouts dd { font-size: 1rem; font-weight: 500 }

.verdict {
  display: flex;
  align-items: center;
  gap: 0.8rem;
  min-height: 8.4rem;
  padding: 0.7rem 0.9rem;
  border: 1px solid var(--line);
  border-radius: 12px;
  background: var(--panel);
}

.verdict h3 { margin: 0 0 0.15rem; font: 700 1.2rem var(--font-heading) }
.verdict p { margin: 0; color: var(--faint); font-size: 0.85rem; line-height: 1.4 }
.verdict progress { display: block; width: 100%; margin-top: 0.4rem }
.ways { margin: 0.3rem 0 0; padding: 0; list-style: none; font-size: 0.8rem; line-height: 1.3 }
.ways li { display: flex; gap: 0.5rem; margin: 0.15rem 0 0 }
.ways li::before { content: ""; flex: none; width: 1.4rem; height: 0.6rem; margin-top: 0.3rem }
.ways .leader::before { border-top: 3px solid #8ff3ff }
.ways .follower::before { border-bottom: 3px dashed #ff9de2 }
.verdict:has(.crashed) { border-color: #8f3a32; background: #2c1718 }
.verdict:has(.endless) { border-color: #8a6630; background: #272314 }
.crashed h3, .open h3 { color: var(--alarm) }
.endless h3 { color: var(--brass) }

.wax-seal {
  display: grid;
  flex: none;
  place-items: center;
  width: 3.6em;
  height: 3.6em;
  border-radius: 48% 52% 46% 54% / 53% 47% 53% 47%;
  background:
    radial-gradient(circle, #a3211b 50%, #6f1310 53%, #d9473a 58%, #0000 64%),
    radial-gradient(circle at 35% 28%, #d9473a, #8f1a15);
  box-shadow: 0 0.15em 0.4em #0009;
  color: #ffd9a0;
  rotate: -10deg;
}

.wax-seal svg { width: 1.9em; height: 1.9em }

/* The help */

dialog.help {
  width: min(54rem, 100vw - 1.5rem);
  max-width: none;
  background: var(--panel);
  color: var(--cream);
}

.help h2 { margin: 0; font: 700 1.55rem var(--font-heading); outline: none }
.help h3 { margin: 0.9rem 0 0.2rem; color: var(--brass); font: 700 1.1rem var(--font-heading) }
.help p { margin: 0; color: var(--faint); font-size: 0.9rem; line-height: 1.5 }

.help .topics {
  display: grid;
  grid-template-columns: repeat(auto-fit, minmax(min(20rem, 100%), 1fr));
  gap: 0 2rem;
}

.help dl {
  display: grid;
  grid-template-columns: repeat(auto-fit, minmax(14rem, 1fr));
  gap: 0 2rem;
  margin-block: 0.4rem 0.8rem;
  font-size: 0.85rem;
}

.help footer { display: flex; justify-content: end; margin-top: 1rem }

/* On a wide screen the cells are large enough, so the zoom buttons show only once they're needed. */
@media (width >= 60rem) {
  .zoomable-buttons:has(> :last-child:is(:disabled, [aria-disabled="true"])) { display: none }
}

/* On a narrow one, everything goes in one column, with the run's buttons close to the board. */
@media (width < 60rem) {
  .page { max-width: 46rem; padding-inline: 0.5rem }
  .page > header { gap: 0 }
  .page > main { grid-template-columns: minmax(0, 1fr); gap: 0.6rem }
  h1 { font-size: clamp(1rem, 4.6vw, 1.5rem) }
  nav { order: 1; flex-wrap: wrap; width: 100%; justify-content: space-between }
  nav > * { gap: 0.25rem; font-size: 0.85rem }
  .extras button, nav > * { padding-inline: 0.5rem }

  .extras span {
    position: absolute;
    width: 1px;
    height: 1px;
    overflow: hidden;
    clip-path: inset(50%);
  }

  .bench, aside, .brief { display: contents }
  .opening { order: -1 }
  .notes, .news, .controls, .verdict, .figures, .settings, .next { order: 1 }
  .verdict { min-height: 5.5rem }
  .pegboard { padding: 4px; border-radius: 11px }
  .pegboard .zoomable-buttons { inset: calc(100% + 0.85rem) auto auto 0 }
  .history { order: -1; flex-basis: 100%; justify-content: end }
  .tools { gap: 0.2rem }
  .tool { font-size: min(0.8rem, 2.7vw) }
  .notes { flex-flow: column-reverse; justify-content: start; margin-top: 0 }
  .readout { min-height: 1.5em }
}

/* A phone on its side has no room below the board, so the tools and the run go beside it. */
@media (width < 60rem) and (height < 30rem) and (orientation: landscape) {
  .page { --board-width: min(100vw - 16rem, (100svh - 3.5rem) * var(--picture-ratio)); max-width: none }
  .page > header { gap: 0 0.5rem; padding-block: 0.25rem }
  h1 { font-size: 1rem }
  h1 svg { width: 1.25rem; height: 1.25rem }
  nav { order: 0; width: auto }

  .page > main {
    grid-template:
      "board tools" auto
      "board rewind" auto
      "board controls" auto
      "board verdict" 1fr
      "notes verdict" auto
      "brief verdict" auto / var(--board-width) minmax(0, 1fr);
    gap: 0.25rem 0.5rem;
  }

  .pegboard { grid-area: board }
  .toolbox { grid-area: tools; gap: 0.25rem }
  .rewind { grid-area: rewind }
  .controls { grid-area: controls; gap: 0.25rem }
  .verdict { grid-area: verdict; align-items: start; min-height: 0; padding: 0.4rem 0.6rem }
  .notes { grid-area: notes }
  .brief { display: grid; grid-area: brief }

  .pegboard .zoomable-buttons { inset: -4px auto auto calc(100% + 4px + 0.5rem) }
  .tools { display: grid; grid-template-columns: repeat(4, minmax(0, 1fr)) }
  .tool { max-width: none; height: 2.75rem; font-size: 0.7rem }
  .tool svg { width: 1.1rem; height: 1.1rem }
  .controls .play { padding-inline: 0.25rem }
  .verdict h3 { font-size: 1.05rem }
  .verdict .wax-seal { font-size: 0.55rem }
}

/* A touch screen's buttons are larger, so there the skip and the speeds share a row. */
@media (width < 60rem) and (height < 30rem) and (orientation: landscape) and (pointer: coarse) {
  .page > header { padding-block: 0 }
  .pegboard .zoomable-buttons { top: 2px; gap: 2px }
  .controls { grid-template-columns: minmax(0, 1fr) auto auto auto }
  .controls button { gap: 0.25rem; font-size: 0.8rem; line-height: 1.1 }
  .controls .skip-or-replay { grid-column: 1; padding: 0 0.5rem; white-space: normal }
  .controls .skip-or-replay svg { display: none }
  .controls .speeds { grid-column: 2 / -1; contain: inline-size }
  .controls .speeds button { min-width: 0; padding-inline: 0; font-size: 0.75rem }
  .verdict { padding-top: 0.25rem }
}
