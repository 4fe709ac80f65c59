#room {
  display: block;
  width: 100%;
  border-radius: 14px;
  cursor: crosshair;
  touch-action: none;
  user-select: none;
}

#room.locked { cursor: default; touch-action: auto; }

/* A touch belongs to the room, and not to a note that may be swallowed from under it. */
#room :global(*) { pointer-events: none; }

.grout { fill: #c9b5a6; }
.tile { fill: #f8eedd; }
.tile.shaded { fill: #e0cfbd; }
.wall-shadow { fill: #3b204026; }

.preview { opacity: 0.6; }
.erased { fill: #3b204066; }

/* The keyboard's tile only shows while the keyboard is in use. */
.cursor { fill: none; stroke: #23213a; stroke-width: 3; visibility: hidden; }
#room:focus-visible .cursor { visibility: visible; }
#room:focus:not(:focus-visible) { outline: none; }
