path { fill: none; stroke-width: 11.5; stroke-linecap: round; stroke-linejoin: round; }
.shadow { stroke: rgb(50 25 10 / 0.2); }
.edge { stroke: #6f4423; }
.face { stroke: var(--paint); }
.shine { stroke: rgb(255 255 255 / 0.35); stroke-width: 2; stroke-dasharray: 17 7 3 12; }
