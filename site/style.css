@import "stet/look";
@palette { color: #2fd0c8 }

html, body { margin: 0; height: 100%; overflow: hidden; background: #06304a; }
main { color: #f0fbff; font-size: 14px; line-height: 1.35; }
canvas { position: fixed; inset: 0; width: 100%; height: 100%; touch-action: none; }
.no-gpu { position: fixed; top: 45%; left: 50%; translate: -50% 0; }

canvas { cursor: grab; }
canvas.pointing { cursor: pointer; }
canvas.holding { cursor: grabbing; }

.glass {
  background: rgb(3 30 52 / 0.8);
  border: 1px solid rgb(160 235 255 / 0.16);
  border-radius: 14px;
  box-shadow: 0 6px 24px rgb(0 15 35 / 0.25);
}

/* Words that float on the water let presses through to it. */
.masthead, .toolbar { position: fixed; pointer-events: none; user-select: none; }
.masthead, .hint { text-shadow: 0 1px 3px rgb(0 25 50 / 0.8), 0 0 14px rgb(0 25 50 / 0.6); }

.masthead { top: 16px; left: 22px; }
.masthead h1 { margin: 0; font: italic 600 27px/1.15 Georgia, "Times New Roman", serif; }
.masthead p { margin: 5px 0 0; max-width: 27em; }

.toolbar { inset: auto 12px 12px; display: flex; align-items: end; justify-content: space-between; gap: 6px 20px; }
.toolbar .row { --gap: 4px; flex: none; padding: 5px; pointer-events: auto; }
.toolbar [aria-pressed="true"] { background: #ffd36b; color: #1d1500; }
.hint { margin: 0 10px; }
