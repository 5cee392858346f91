.lane { width: min(760px, 100vw - 20px); max-width: none; }

.plots { display: grid; grid-template-columns: repeat(auto-fill, minmax(min(150px, 30%), 1fr)); gap: 4px; }

.plot {
  display: flex;
  flex-direction: column;
  align-items: center;
  justify-content: start;
  gap: 3px;
  padding: 10px 6px;
  border-radius: 12px;
  text-align: center;
  white-space: normal;
}

.plot:hover, .plot[aria-current] { background: #ffffff12; }
.plot strong { font-family: var(--font-heading); font-size: 16px; font-weight: 400; line-height: 1.2; }
.plot small { color: var(--faint); font-size: 11px; line-height: 1.3; text-wrap: balance; }
.hints { color: var(--faint); font-size: 12px; }
.plot svg { width: 80px; height: 72px; }

/* Remove has a row of its own, and a gap, so that a finger that's meant for it misses the house. */
.far-plot { display: grid; grid-template: 1fr auto / minmax(0, 1fr); gap: 6px; margin-bottom: 16px; }
.remove { justify-self: center; border: 1px solid #ffffff38; font-size: 13px; }

text { fill: #fff3dc; font-size: 12px; font-weight: 700; text-anchor: middle; }
.walls { fill: #4d3f5e; }
.tiles { fill: #4a4a82; }
.windows { fill: #171a3c; }

.lit .walls { fill: #7c4638; }
.lit .tiles { fill: #b5564a; }
.lit .windows { fill: var(--lamplight); filter: drop-shadow(0 0 4px var(--lamplight)); }
.lit small { color: var(--lamplight); }
