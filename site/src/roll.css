#roll { display: block; width: 100%; min-height: 56px; }
.paper { transition: translate var(--beat) linear; }
.lane { stroke: #ffffff10; }
.played, .tossed { fill: var(--ink); }
.bump { stroke: #cfc7ee; stroke-width: 1.5; stroke-linecap: round; }
.coming { opacity: 0.45; }
.playhead { fill: #ffffff14; stroke: #ffffff80; }
