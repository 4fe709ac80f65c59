// The room's geometry: its tiles, the eight ways to face, and the turns between them.
import json { Json }

pub const columns = 12
pub const rows = 8
pub const tile_count = columns * rows

// A tile's number, counted along each row from the top left corner.
pub type Spot = Int where 0 <= it < tile_count

pub fn column_of(spot: Spot) -> Int { spot % columns }
pub fn row_of(spot: Spot) -> Int { spot / columns }

// The floor is a checkerboard whose top left tile is light.
pub fn is_dark(spot: Spot) -> Bool { (column_of(spot) + row_of(spot)) % 2 == 1 }

// Returns none for a place that's beyond the walls.
pub fn spot_at(column: Int, row: Int) -> Spot? {
  claim (result is not none) == (0 <= column < columns and 0 <= row < rows)
  claim if result is some(spot) { column_of(spot) == column and row_of(spot) == row }

  if 0 <= column < columns and 0 <= row < rows { row * columns + column } else { none }
}

// These go clockwise, which `turned` relies on.
pub table Heading | across: Int | down: Int {
  north           | 0           | -1
  northeast       | 1           | -1
  east            | 1           | 0
  southeast       | 1           | 1
  south           | 0           | 1
  southwest       | -1          | 1
  west            | -1          | 0
  northwest       | -1          | -1
}

// A turn is measured clockwise, in eighths of a circle.
pub table Turn | eighths: Int | label: Str {
  straight     | 0            | "go straight"
  veer_left    | 7            | "veer left"
  veer_right   | 1            | "veer right"
  left         | 6            | "turn left"
  right        | 2            | "turn right"
  hard_left    | 5            | "turn hard left"
  hard_right   | 3            | "turn hard right"
  back         | 4            | "turn around"
}

Heading is Json
Turn is Json

pub fn Heading.degrees(self) -> Int { Int(self) * 45 }

// What each turn's name means: whether the new heading leads on (1) or back (-1) from the old one,
// and whether it leads to that one's right (1) or its left (-1).
spec fn meaning_of(turn: Turn) -> (Int, Int) {
  match turn {
    :straight => (1, 0)
    :veer_left => (1, -1)
    :veer_right => (1, 1)
    :left => (0, -1)
    :right => (0, 1)
    :hard_left => (-1, -1)
    :hard_right => (-1, 1)
    :back => (-1, 0)
  }
}

pub fn Heading.turned(self, turn: Turn) -> Heading {
  // This goes by the steps on the floor, so it checks the order and the numbers of both tables.
  claim {
    onward = result.across * @across + result.down * @down
    rightward = result.down * @across - result.across * @down
    (onward.clamp(-1, 1), rightward.clamp(-1, 1)) == meaning_of(turn)
  }

  Heading.all[(Int(self) + turn.eighths) % Heading.all.size]
}

// The tile that's `distance` tiles away, or none if that's beyond the walls.
pub fn toward(from: Spot, heading: Heading, distance: u8) -> Spot? {
  claim every spot: Spot {
    (result == spot)
      == (column_of(spot) - column_of(from) == heading.across * distance
        and row_of(spot) - row_of(from) == heading.down * distance)
  }

  spot_at(column_of(from) + heading.across * distance, row_of(from) + heading.down * distance)
}
