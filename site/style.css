@import "stet/look";
@palette { color: #2fd0c8 }

html, body { margin: 0; height: 100%; overflow: hidden; background: #06304a; }
main { color: #f0fbff; font-size: 14px; line-height: 1.35; }
canvas { position: fixed; inset: 0; width: 100%; height: 100%; touch-action: none; }
.no-gpu { position: fixed; top: 45%; left: 50%; translate: -50% 0; }
