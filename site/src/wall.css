.paper { fill: #3d3463; }
.stripe { fill: #ffffff09; }
.skirting { fill: #8b7aa8; }
.night { fill: #141230; }
.moon { fill: #fdf0c2; }
.stars { stroke: #fdf0c2; stroke-width: 2.6; stroke-linecap: round; }
.frame { fill: none; stroke: #8b7aa8; stroke-width: 4; stroke-linecap: round; }
.wire { fill: none; stroke: #1c1735; stroke-width: 1.5; }

.bulb { fill: var(--ink); opacity: 0.4; transition: opacity 0.5s calc(var(--beat) / 2); }
.bulb.lit { opacity: 1; filter: drop-shadow(0 0 6px var(--ink)); transition-duration: 30ms; }
