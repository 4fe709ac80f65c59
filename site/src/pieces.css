.face, .edge { stroke-width: 6; stroke-linejoin: round; }
.face { fill: var(--ink); stroke: var(--ink); }

.edge {
  fill: color-mix(in srgb, var(--ink) 62%, #2a1030);
  stroke: color-mix(in srgb, var(--ink) 62%, #2a1030);
}

.quaver { fill: #fff; stroke: #fff; stroke-width: 1.8; stroke-linecap: round; stroke-linejoin: round; }
.swatch { display: inline-block; flex: none; width: 1.15rem; height: 1.15rem; }

.shadow { fill: #3b204030; }
.leaf { fill: #2f7d5b; stroke: #1d5440; stroke-width: 1.2; }
.pot { fill: #b5603f; }
.rim { fill: #cf7650; }
