@import "stet/look";
@palette { color: #f0b866; gray: cool; }

html, body { margin: 0; height: 100%; overflow: hidden; background: #1c1b29; }
main { position: fixed; inset: 0; background: none; }
canvas { position: absolute; inset: 0; width: 100%; height: 100%; touch-action: none; }
main > .alert { position: absolute; margin: 1rem; }
