@import "stet/look";

@palette { color: #1fb6e8 }

:root {
  --font-sans: ui-rounded, "Trebuchet MS", system-ui, sans-serif;
  --radius: 12px;
  --ink: #1d2440;
  --night: #171a2e;
  --water: #7fe0ff;
  --gold: #ffd23f;
}

body { margin: 0; background: var(--night) }

.game {
  display: grid;
  grid-template: auto minmax(0, 1fr) auto / minmax(0, 1fr);
  height: 100dvh;
  background: var(--night);
}

.bar { display: flex; align-items: center; gap: 4px; padding: 8px 16px }
.bar hgroup { display: flex; align-items: baseline; gap: 0 16px; margin: 0 auto 0 0; min-width: 0 }
.bar h1 { margin: 0; font-size: 1.25rem; font-weight: 800; color: var(--water); white-space: nowrap }
.bar hgroup p { margin: 0; font-weight: 700; color: white; white-space: nowrap; overflow: hidden; text-overflow: ellipsis }

.stage { position: relative; display: grid; grid-template: auto minmax(0, 1fr) / minmax(0, 1fr); overflow: hidden }
.stage canvas { position: absolute; grid-area: 2 / 1; inset: 0; width: 100%; height: 100% }

.clock { display: flex; align-items: baseline; gap: 8px; margin: 0 12px 0 0; white-space: nowrap }
.clock b { font-size: 1.25rem; font-variant-numeric: tabular-nums; color: white }
.clock small { color: var(--muted-foreground) }

.tip {
  position: absolute;
  inset: 12px 12px auto;
  width: fit-content;
  margin: 0 auto;
  padding: 8px 18px;
  border-radius: 18px;
  background: #171a2ed0;
  color: white;
  font-size: 1rem;
  text-align: center;
  pointer-events: none;
}

.pads { display: flex; justify-content: center; gap: 40px; padding: 10px 12px 12px }
.cluster { display: flex; gap: 8px }

.pad {
  height: auto;
  padding: 6px 14px 6px 8px;
  border: 0;
  background: #2a2f4f;
  color: white;
  box-shadow: 0 3px 0 #0c0e1c;
  touch-action: none;
  user-select: none;
  -webkit-user-select: none;
}

.pad[aria-pressed="true"] { background: var(--water); color: var(--ink); box-shadow: none; translate: 0 3px }

.pad kbd {
  display: grid;
  place-items: center;
  width: 30px;
  height: 30px;
  border: 0;
  border-radius: 8px;
  background: white;
  color: var(--ink);
  font: 800 1rem var(--font-sans);
}

.result {
  position: absolute;
  inset: 8% 12px auto;
  display: grid;
  gap: 16px;
  width: min(26rem, 100% - 24px);
  margin: 0 auto;
  padding: 20px;
  border-radius: 22px;
  background: #171a2eee;
  color: white;
  text-align: center;
  box-shadow: 0 12px 40px #0006;
}

.result h2 { margin: 0; font-size: 1.7rem; font-weight: 800 }
.result .row { justify-content: center }
.result button:not(.primary) { background: #3a4070; color: white }

.goals { display: grid; grid-template-columns: repeat(3, 1fr); margin: 0; padding: 0; list-style: none }
.goals li { display: grid; justify-items: center; align-content: start; gap: 6px; margin: 0 }
.goals svg { width: 46px; height: 46px }
.goals svg, .stars svg { color: #8d94bd }
.goals .met svg, .stars .met svg { color: var(--gold); fill: var(--gold) }

@media (prefers-reduced-motion: no-preference) {
  .result { animation: pop 0.35s cubic-bezier(0.3, 1.5, 0.6, 1) }
}

@keyframes pop { from { scale: 0.7 } }

.game dialog { width: min(50rem, 100% - 24px); max-width: none; background: var(--night) }
.game dialog h2 { margin: 0; font-size: 1.4rem; font-weight: 800 }
.game dialog h2 small { font-size: 0.9rem; color: var(--gold) }

.streets ol, .yours ul {
  display: grid;
  grid-template-columns: repeat(auto-fill, minmax(9.5rem, 1fr));
  gap: 10px;
  margin: 14px 0 0;
  padding: 0;
  list-style: none;
}

.streets li { margin: 0 }

.tile {
  display: grid;
  grid-template-rows: 1fr auto auto;
  justify-content: start;
  gap: 8px;
  width: 100%;
  height: 100%;
  padding: 14px;
  border-radius: 14px;
  color: white;
  text-align: start;
}

.tile.morning { background: linear-gradient(#2a6ca8, #6d5f8e) }
.tile.noon { background: linear-gradient(#1868b5, #17748a) }
.tile.evening { background: linear-gradient(#4b3f8f, #a34d47) }
.tile.night { background: linear-gradient(#10184a, #3a3f85) }
.tile:hover { filter: brightness(1.15) }
.tile[aria-current="true"] { box-shadow: inset 0 0 0 2px white }
.tile small { color: inherit }
.stars { display: flex; gap: 2px }
.stars svg { width: 22px; height: 22px }

.yours { margin-top: 20px }
.yours h3 { margin: 0; font-size: 1.15rem; font-weight: 800 }
.yours p { margin: 10px 0 0 }
.streets .yours ul { grid-template-columns: repeat(auto-fill, minmax(min(19rem, 100%), 1fr)); outline: 0 }
.yours .tile { box-sizing: border-box; grid-template-columns: minmax(0, 1fr); filter: none; overflow-wrap: anywhere }
.yours .tile { grid-template-rows: none; align-content: start }
.yours .why, .result .why { margin: 0; font-size: 0.8rem }
.yours .tile .row { --gap: 6px }
.yours .tile button { border: 0; color: white }
.yours .tile button:not(.ghost) { background: #171a2e99 }

/* The tools keep one height, so that nothing that's picked or typed moves the street. */
.workshop { grid-row: 2 / 4; display: grid; grid-template: minmax(0, 1fr) auto / minmax(0, 1fr) }

.tools {
  display: grid;
  grid-template: "tabs notes" auto "fields notes" minmax(0, 1fr) "fields send" auto / minmax(42rem, 46rem) minmax(21rem, 28rem);
  justify-content: center;
  gap: 6px 32px;
  box-sizing: border-box;
  height: 10.5rem;
  padding: 4px 16px 10px;
  color: white;
}

.tools [role="tablist"] { grid-area: tabs; margin: 0 }
.tools button:not(.primary, [role="tab"]) { border: 0; background: #2a2f4f; color: white }
.fields { grid-area: fields; display: grid; grid-template-columns: repeat(12, minmax(0, 1fr)); align-content: start; align-items: end; gap: 8px; margin: 0; padding: 0 }
.fields label { gap: 2px; margin: 0; font-size: 0.8rem; white-space: nowrap }
.fields label small { font-size: 0.7rem }
.fields input, .fields select { width: 100%; min-width: 0; font-size: 1rem }
.fields select { padding-inline: 8px 24px }
.fields > * { grid-column: span 2 }
.fields .half { grid-column: span 3 }
.fields .double { grid-column: span 4 }
.fields .buttons, .fields p { grid-column: 1 / -1; margin: 0 }
.fields p, .notes p { color: var(--muted-foreground) }
.buttons { display: flex; gap: 6px }
.notes { grid-area: notes; padding-top: 4px; overflow-y: auto; font-size: 0.85rem; line-height: 1.3 }
.send { grid-area: send; display: flex; align-items: center; gap: 8px }
.score { margin-right: auto; line-height: 1.1; white-space: nowrap }
.score svg { width: 18px; height: 18px }
.notes p { margin: 0 0 2px }
#cutaway { outline: 0; touch-action: pinch-zoom }
#cutaway.over-grip { cursor: move }
.faults { margin: 0 0 2px; padding-left: 1.2em; color: #ff9c9c }
.faults li { margin: 0 }

@media (max-width: 1100px) {
  .tools { grid-template: "tabs" auto "fields" 9.4rem "notes" minmax(0, 1fr) "send" auto / minmax(0, 34rem); gap: 4px; height: 19.5rem; padding: 0 10px 8px }
  .tools [role="tablist"] { gap: 0 }
  .tools [role="tab"] { flex: auto; padding-inline: 4px }
  .fields { grid-template-columns: repeat(6, minmax(0, 1fr)); gap: 4px 8px }
  .buttons button { flex: auto; padding-inline: 4px; font-size: 0.8rem }
}

@media (max-width: 350px) {
  .send button svg { display: none }
  .buttons { gap: 3px }
  .buttons button { padding-inline: 2px; font-size: 0.75rem }
  .fields label { font-size: 0.7rem }
}

/* On a phone that's on its side, the tools are beside the street. */
@media (max-width: 1100px) and (max-height: 480px) {
  .workshop { grid-template: minmax(0, 1fr) / minmax(0, 1fr) 22.5rem }
  .tools { grid-template-rows: auto auto 1fr auto; height: auto; overflow-y: auto }
  .notes { overflow: visible }
}

/* A phone's keyboard would hide a toast at the bottom. */
.toasts { --toasts-inset: 4.5rem 1rem auto auto }

/* The plan's banner has a row of its own, with room for its longest verdict, so a pick moves nothing. */
.tip.banner { position: static; width: auto; margin: 0; padding: 0 8px 6px; line-height: 1.125rem }
.banner small { margin-inline: 12px; color: var(--gold) }
canvas.planning { cursor: pointer; touch-action: pinch-zoom }

.pads, .choices { box-sizing: border-box; min-height: 66px }
.choices { display: flex; flex-wrap: wrap; justify-content: center; align-items: center; gap: 6px; padding: 8px 12px }
.choice { display: grid; gap: 0; height: auto; padding: 4px 12px; border: 0; background: #2a2f4f; color: white }
.choice small { color: var(--water) }
.choice[aria-pressed="true"] { background: var(--gold); color: var(--ink) }
.choice[aria-pressed="true"] small { color: inherit }

.help h3 { margin: 12px 0 0; color: var(--water) }
.help p { margin: 10px 0 }
.help kbd { border: 0; border-radius: 6px; background: white; color: var(--ink); font-weight: 800 }

/* A narrow screen keeps only the buttons' icons. */
@media (max-width: 1100px) {
  .bar button span { display: none }
  .banner small { display: block; margin: 0 }
}

@media (max-width: 760px) {
  .bar { flex-wrap: wrap; gap: 0; padding: 6px 10px 2px }
  .bar hgroup { flex: 1 0 100%; justify-content: space-between; gap: 8px }
  .bar h1 { font-size: 1rem }
  .clock, .undo { margin-right: auto }
  .bar button { padding-inline: 11px }
  .bar.crowded button { padding-inline: min(11px, 5vw - 12px) }
  .tip { font-size: 0.9rem }
  .pads { gap: 14px; padding-inline: 8px }
  .cluster { gap: 5px; flex: 2 1 0 }
  .cluster:last-child { flex-grow: 3 }
  .pad { flex: 1 1 0; flex-direction: column; justify-content: start; gap: 4px; min-width: 0; padding: 10px 2px 6px }
  .pad span { font-size: 0.75rem; line-height: 1.1; white-space: normal }
}

@media (max-width: 560px) {
  .banner span { display: block; min-height: 2lh }
}

/* On a phone, the plan's buttons are small, to leave room for the street. */
@media (max-width: 760px), (max-height: 480px) {
  .choices { gap: 4px; min-height: 0; padding: 6px 4px }
  .choices button { padding-inline: 4px; font-size: 0.75rem; line-height: 1.3 }
  .choice small { font-size: 0.7rem }
}

/* On a phone that's on its side, the pads are in a low row, at its ends under the thumbs. */
@media (max-height: 480px) {
  .bar { flex-wrap: nowrap; padding-block: 0 }
  .bar hgroup { flex: 0 1 auto }
  .tip { inset: 4px 4px auto; padding: 3px 12px; font-size: 0.8rem }
  .pads { justify-content: space-between; min-height: 0; padding-block: 2px 4px }
  .cluster, .cluster:last-child { flex: none }
  .pad { flex: none; padding: 5px 16px }
  .pad span { display: none }
  .tip.banner { padding-bottom: 2px; line-height: 1rem }
  .choices { gap: 2px; padding-block: 4px }
  .choices button { padding-inline: 3px; font-size: 0.7rem }
  .result { gap: 8px; padding: 12px }
}
