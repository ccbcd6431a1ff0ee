@import "stet/look";
@palette { color: #2a6fb0; gray: warm }

html, body { margin: 0; height: 100%; overflow: hidden; }
canvas { position: fixed; inset: 0; width: 100%; height: 100%; touch-action: none; }
.no-gpu { position: fixed; margin: 1rem; }
