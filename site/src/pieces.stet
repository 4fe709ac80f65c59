// The things that lie on tiles. Each is drawn around the origin.
import ./room { Color, Tile }

// Each color has its own shape too, for people who can't tell the colors apart.
table outline(color: Color) -> Str {
  :red    => "M0 15 L-14 1 A8.6 8.6 0 0 1 0 -10 A8.6 8.6 0 0 1 14 1 Z"
  :orange => "M0 -16 L16 12 H-16 Z"
  :yellow => "M0 -17 L6 -7.5 L16.5 -5 L9.5 3.5 L10.5 14.5 L0 10.5 L-10.5 14.5 L-9.5 3.5 L-16.5 -5 L-6 -7.5 Z"
  :green  => "M-12 -12 H12 V12 H-12 Z"
  :blue   => "M-14 0 A14 14 0 0 1 14 0 A14 14 0 0 1 -14 0 Z"
  :violet => "M0 -17 L15 0 L0 17 L-15 0 Z"
}

pub view Note(color: Color) {
  <g class="note ink-{color.name}">
    <path class="edge" d={outline(color)} transform="translate(0 3)"/>
    <path class="face" d={outline(color)}/>
    <path class="quaver" d="M1 4 V-7 q1 3 4 4 M1 4 a2.6 2.2 0 1 1 0 -0.1"/>
  </g>
}

// A note's shape, to go in a line of text.
pub view Swatch(color: Color) {
  <svg class="swatch ink-{color.name}" viewBox="-21 -21 42 42" aria-hidden="true">
    <path class="face" d={outline(color)}/>
  </svg>
}

pub view Plant() {
  <g class="plant">
    <ellipse class="shadow" cy="22" rx="19" ry="6"/>
    for angle in [-62, 62, -32, 32, 0] {
      <path
        class="leaf"
        d="M0 0 C-12 -14 -8 -28 0 -37 C8 -28 12 -14 0 0 V-26"
        transform="translate(0 6) rotate({angle})"
      />
    }
    <path class="pot" d="M-13 7 H13 L10 23 Q0 27 -10 23 Z"/>
    <rect class="rim" x="-16" y="2" width="32" height="7" rx="3"/>
  </g>
}

pub view Piece(tile: Tile) {
  match tile {
    :note(color) => <Note color={color}/>
    :plant => <Plant/>
    :bare => {}
  }
}
