@import "stet/look";
@palette { color: #2fd0c8 }

/*
 * Each part of the page has one section, which ends with what differs by the window's size.
 * A phone's window is narrow (up to 720px wide), short (up to 480px high), or both. Any other
 * is a desk's.
 */

/* ## Colors that carry a meaning */

:root {
  --bite: #ff6b6b;
  --meal: #58b4e0;
  --belly: #7ee08f;
  --hunger: #ff9d7a;

  /* Amber and white mean what they do on the trails. */
  --monopoly: #ffb13d;
  --competition: #e6fbff;
  --passing-trade: #a98bff;
  --no-station: #3b5566;

  /* What's turned on, picked or pointed at. */
  --highlight: #ffd36b;
  --quiet-words: #a9d3e2;
  --glass: rgb(3 30 52 / 0.88);
}

/* ## The page and the water */

html, body { margin: 0; height: 100%; overflow: hidden; background: #06304a; }
main { color: #f0fbff; font-size: 14px; line-height: 1.35; }
small { color: var(--quiet-words); font-size: 11.5px; }
.no-gpu { position: fixed; top: 45%; left: 50%; translate: -50% 0; }

canvas { position: fixed; inset: 0; width: 100%; height: 100%; touch-action: none; cursor: grab; }
canvas.pointing { cursor: pointer; }
canvas.holding { cursor: grabbing; }

/* The ring shows where the keys would press, and that the water has the focus. */
canvas:focus-visible { outline: none; }
.ring {
  position: fixed;
  z-index: 1;
  translate: -50% -50%;
  width: 26px;
  height: 26px;
  border: 3px solid white;
  border-radius: 50%;
  box-shadow: 0 0 0 2px var(--glass);
  pointer-events: none;
}
.ring.pointing { border-color: var(--highlight); }

/* ## What several parts share */

.glass {
  background: var(--glass);
  border: 1px solid rgb(160 235 255 / 0.16);
  border-radius: 14px;
  box-shadow: 0 6px 24px rgb(0 15 35 / 0.25);
}

/* Words that float on the water let presses through to it. */
.masthead, .toolbar { position: fixed; pointer-events: none; user-select: none; }
.masthead, .hint { text-shadow: 0 1px 3px rgb(0 25 50 / 0.8), 0 0 14px rgb(0 25 50 / 0.6); }

/* Rows of a title, a track and a figure. Whatever uses a track gives its bar a color. */
.bars { margin: 0; padding: 0; }
.bars li { display: grid; grid-template-columns: 1fr 30% 2.5em; align-items: center; gap: 6px; margin: 1px 0; }
.track { height: 7px; border-radius: 4px; background: rgb(255 255 255 / 0.12); overflow: hidden; }
.track span { display: block; height: 100%; }
.figure { text-align: right; font-variant-numeric: tabular-nums; }

/* A belly's gauge is a thin track. */
.gauge { display: block; width: 100%; height: 3px; margin: 2px 0; background: rgb(255 255 255 / 0.2); }
.gauge span { background: var(--belly); }
.gauge.low span { background: var(--hunger); }
.hungry { color: var(--hunger); font-size: 0.85em; }
.fullness { display: flex; align-items: center; gap: 6px; font-size: 11.5px; white-space: nowrap; font-variant-numeric: tabular-nums; }

/* ## The title */

.masthead { top: 16px; left: 22px; }
.masthead h1 { margin: 0; font: italic 600 27px/1.15 Georgia, "Times New Roman", serif; }
.masthead p { margin: 5px 0 0; max-width: 27em; }

@media (max-width: 720px), (max-height: 480px) {
  .masthead { top: 9px; left: 12px; }
  .masthead h1 { font-size: 20px; }
  .masthead p { display: none; }
}

/* ## The toolbar and its hints */

.toolbar { inset: auto 12px 12px; display: flex; align-items: end; justify-content: space-between; gap: 6px 20px; }
.toolbar .row { --gap: 4px; flex: none; padding: 5px; pointer-events: auto; }
.toolbar .ghost { color: #d5f1fa; }
.toolbar [aria-pressed="true"] { background: var(--highlight); color: #1d1500; }
.hint { margin: 0 10px; }

@media (max-width: 720px), (max-height: 480px) {
  .hint { font-size: 12px; }
}

@media (max-width: 720px) {
  .toolbar { flex-direction: column; align-items: center; text-align: center; }
}

/* ## Labels */

/* A label stands on the point (--x, --y), or as near to it as the window's edges allow. */
.label {
  position: fixed;
  top: 0;
  left: 0;
  translate: clamp(0px, var(--x) - 50%, 100vw - 100%) max(0px, var(--y) - 100%);
  display: grid;
  gap: 0;
  justify-items: center;
  padding: 3px 10px;
  border-radius: 10px;
  font-size: 13.5px;
  line-height: 1.25;
  white-space: nowrap;
  cursor: pointer;
}
.label[aria-pressed="true"] { border-color: white; }
.label.inert { pointer-events: none; opacity: 0.75; }
.audience { font-size: 12px; font-variant-numeric: tabular-nums; }

@media (max-width: 720px), (max-height: 480px) {
  .label { padding: 1px 6px; font-size: 11px; }
  .label small, .audience { font-size: 10px; }
}

/* ## Any panel. The corner panel, a card and the offer take turns in one place. */

.panel { position: fixed; top: 12px; right: 12px; width: 290px; padding: 12px 14px; font-size: 13px; }
.panel h2 { margin: 0 0 2px; font-size: 19px; }
.panel h3 { margin: 10px 0 5px; font-size: 12px; font-weight: 400; line-height: 1.3; color: var(--quiet-words); }
.panel p { margin: 0; }
.panel .row button { background: rgb(160 235 255 / 0.18); }
.panel .row button:hover { background: rgb(160 235 255 / 0.3); }

@media (max-width: 720px), (max-height: 480px) {
  .panel { width: 350px; max-height: calc(100% - 110px); overflow-y: auto; }
}

@media (max-width: 720px) {
  .panel { top: 40px; width: calc(100% - 24px); }
}

/* ## The corner panel */

.notes { padding: 9px 14px; }
.notes summary { min-height: 0; margin: 0; padding: 0; font-size: 12.5px; font-weight: 600; }
.notes > small { display: block; }
.notes .track span { background: var(--bite); }
.comparisons { display: grid; gap: 7px 18px; margin-top: 5px; }
.too-few { grid-column: 2 / -1; color: var(--quiet-words); white-space: nowrap; }

/* On a phone, its two lists stand side by side with no bars, to cover as little as they can. */
@media (max-width: 720px), (max-height: 480px) {
  .notes .track { display: none; }
  .notes .bars li { grid-template-columns: auto auto; justify-content: space-between; font-size: 12px; }
  .comparisons { grid-template-columns: 12fr 13fr; column-gap: 12px; }
}

/* Where it spans a phone on its side, another line would cover more labels. */
@media (min-width: 500px) and (max-width: 720px) {
  .notes > small { position: absolute; top: 10px; right: 40px; }
}

/* ## A card */

.subject { display: flex; flex-direction: column; max-height: calc(100% - 86px); }
.subject header { display: flex; align-items: baseline; gap: 8px; padding-right: 28px; }
.subject header .fullness { flex: 1; }
.subject .link { padding: 4px 0; font-size: 12px; }
.gave-up { color: var(--hunger); font-weight: 600; }
.put-away { position: absolute; top: 8px; right: 8px; }

/* What's cut off fades out, since a phone has no scroll bar to show that there's more. */
.scrolling {
  margin: 0 -14px;
  padding: 0 14px 10px;
  overflow-y: auto;
  scrollbar-width: thin;
  mask-image: linear-gradient(to top, transparent, black 12px);
}

/* On a desk, a card that's on the left takes the title's place, and the news makes way for it. */
@media (min-width: 721px) and (min-height: 481px) {
  .subject { width: clamp(260px, 50vw - 130px, 290px); }
  .on-left { right: auto; left: 12px; }
  main:has(.on-left) .masthead { opacity: 0; }
  main:has(.on-left) .toasts { --toasts-inset: 12px 12px auto auto; max-width: calc(100% - 326px); }
}

@media (max-height: 480px) {
  .subject { max-height: calc(100% - 110px); }
}

@media (max-width: 720px) {
  .subject { max-height: min(100% - 110px, max(46%, 280px)); }
}

/* ## A card's chart of risks */

.risks { display: flex; align-items: end; gap: 3px; height: 88px; margin: 0; padding: 0; font-size: 11px; }
.risks li { flex: 1; display: grid; margin: 0; text-align: center; color: var(--quiet-words); }
.risks .column { border-radius: 3px 3px 0 0; background: #4b8aa6; }
.risks .now { color: white; font-weight: 700; }
.risks .now .column { background: var(--bite); }

/* ## A card's record */

.market-monopoly { --market: var(--monopoly); }
.market-competition { --market: var(--competition); }
.market-passing_trade { --market: var(--passing-trade); }
.market-none { --market: var(--no-station); }
.belly { background: var(--belly); }
.meals { background: var(--meal); }
.bites { background: var(--bite); }

.record { display: flex; justify-content: end; background: rgb(0 10 25 / 0.45); }
.record > div { width: 5%; padding: 0 1px; border-bottom: 7px solid var(--market); background: color-mix(in srgb, var(--market) 18%, transparent); }
.level, .mouthfuls { display: flex; flex-direction: column; justify-content: end; }
.level { height: 28px; }
.mouthfuls { height: 58px; margin-bottom: 2px; }
.axis, .legend { display: flex; font-size: 11px; color: var(--quiet-words); }
.axis { justify-content: space-between; }
.axis span:not(:nth-child(2)) { flex: 1; }
.axis span:last-child { text-align: right; }
.legend { flex-wrap: wrap; gap: 0 9px; margin: 2px 0 0; padding: 0; list-style: none; }
.legend li { margin: 0; }
.legend i { display: inline-block; width: 8px; height: 8px; margin-right: 4px; }
.legend [class^="market-"] { width: 12px; height: 5px; background: var(--market); }
.figures, .figures :is(table, tr, th, td) { background: none; }
.figures :is(th, td) { height: auto; padding: 2px 4px; font-size: 11px; }

/* ## The offer */

/* It keeps to the open water, since the viewer is about to press on the sand. */
.panel.offer { z-index: 1; width: auto; max-width: calc(100% - 24px); padding: 8px; }
.offer h2 { margin: 0 4px 4px; font-size: 12.5px; }
.choices { display: grid; grid-template-columns: repeat(3, minmax(0, 108px)); gap: 4px; }
.offer button {
  display: grid;
  gap: 0;
  justify-content: stretch;
  padding: 4px 6px;
  border: 2px solid transparent;
  border-radius: 9px;
  background: rgb(160 235 255 / 0.1);
  line-height: 1.3;
  text-align: left;
}
.offer button[aria-pressed="true"] { border-color: var(--highlight); }
.offer button:disabled { background: none; opacity: 0.7; }

@media (max-height: 480px) {
  .panel.offer { top: 12px; }
  .choices { grid-template-columns: none; grid-auto-flow: column; grid-auto-columns: minmax(0, 108px); }
}

/* ## The field guide */

.guide { width: 38rem; background: #062438; }
.guide h2 { outline: none; }
.guide p { margin: 0 0 0.7em; color: inherit; }
.guide b { color: #8ff5dc; }

/* ## The news */

.toasts { --toasts-inset: 104px auto auto 20px; width: min(27rem, 100% - 24px); }
.toast { padding-block: 5px; background: var(--glass); font-size: 13px; }

@media (max-width: 720px), (max-height: 480px) {
  .toasts { --toasts-inset: auto auto 104px 12px; }
}
