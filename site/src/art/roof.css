/* Its height comes from its viewBox, and layout.css has that as --roof-units. */
.roof { position: relative; display: var(--roof-and-stone-display); width: 100%; overflow: visible; }
.roof * { transition: fill 0.9s; }

.tile { fill: #3e3d6b; }
.gable { fill: #4d3646; }
.beam { fill: none; stroke: var(--timber); stroke-width: 8; stroke-linecap: round; stroke-linejoin: round; }
.frame { fill: none; stroke: var(--timber); stroke-width: 4; }
.pane { fill: #1a1e45; }
.bulb { fill: #625c7a; }

text { fill: #ffeacb; font-family: var(--font-heading); text-anchor: middle; }
.address { font-size: 14px; }
.name { font-size: 25px; font-style: italic; }

.smoke { fill: #d8d2ee; opacity: 0; transform-box: fill-box; transform-origin: center; }

.lit .tile { fill: #b5564a; }
.lit .gable { fill: #7c4638; }
.lit .pane { fill: var(--lamplight); filter: drop-shadow(0 0 12px var(--lamplight)); }
.lit .smoke { animation: drift 3.6s linear calc(var(--turn) * 1.2s) infinite; }

.lit .bulb {
  --color: hsl(calc(var(--turn) * 77) 100% 74%);
  fill: var(--color);
  filter: drop-shadow(0 0 6px var(--color));
  transition: fill 0.2s calc(0.4s + var(--turn) * 50ms);
}

@keyframes drift {
  20% { opacity: 0.55; }
  100% { transform: translate(46px, -22px) scale(2); }
}
