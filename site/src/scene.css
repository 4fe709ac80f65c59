#room { display: block; width: 100%; border-radius: 14px; user-select: none; }

.grout { fill: #c9b5a6; }
.tile { fill: #f8eedd; }
.tile.shaded { fill: #e0cfbd; }
.wall-shadow { fill: #3b204026; }
