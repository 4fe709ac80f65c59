.ahead, .lap { fill: none; stroke-linecap: round; stroke-linejoin: round; }
.ahead { stroke: #5b4a8c66; stroke-width: 4; stroke-dasharray: 0 12; }
.lap { stroke: #f5ab1e; stroke-width: 13; opacity: 0.5; animation: appear 0.8s; }

@keyframes appear { from { opacity: 0; stroke-width: 50; } }
