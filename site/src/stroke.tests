const start = Room { position: 14, heading: :east }

test "a drag gets to any tile, by way of neighbors" (from: Spot, to: Spot) {
  var stroke = Stroke { tool: :put(:bare), spots: [from] }
  stroke.drag_to(to)
  expect stroke.tip() == to
  expect stroke.spots.size
    == 1 + max((column_of(to) - column_of(from)).abs(), (row_of(to) - row_of(from)).abs())
}

test "a row of plants leaves a gap for the vacuum" {
  room = Stroke { tool: :put(:plant), spots: [13, 14, 15] }.applied_to(start)
  expect room.floor[13..16] == [:plant, :bare, :plant]
  expect Stroke { tool: :vacuum, spots: [13, 1] }.applied_to(room) == room
}

test "the vacuum is moved by a tap, aimed by a drag, and turned by a tap on itself" {
  expect Stroke { tool: :vacuum, spots: [40] }.applied_to(start)
    == Room { position: 40, heading: :east }
  expect Stroke { tool: :vacuum, spots: [40, 51] }.applied_to(start).heading == :southwest
  expect Stroke { tool: :vacuum, spots: [14] }.applied_to(start).heading == :southeast
}

test "the vacuum is set down on a note and dragged over others without disturbing them" {
  var room = Room { ..start, bin: [:green] }
  for spot in [14, 40, 52, 64] { room.floor[spot] = :note(:blue) }
  expect Stroke { tool: :vacuum, spots: [40, 52, 64] }.applied_to(room)
    == Room { ..room, position: 40, heading: :south }
}

// How far a drag from one tile to another goes along a heading.
fn progress(from: Spot, to: Spot, heading: Heading) -> F64 {
  along =
    (column_of(to) - column_of(from)) * heading.across + (row_of(to) - row_of(from)) * heading.down
  F64(along) / F64(heading.across.abs() + heading.down.abs()).sqrt()
}

test "between any two tiles, a drag aims the vacuum by the nearest heading" {
  for from in 0..tile_count {
    for to in 0..tile_count {
      aimed = Stroke { tool: :vacuum, spots: [from, to] }.applied_to(start).heading
      expect Heading.all.all(other => progress(from, to, other) <= progress(from, to, aimed))
    }
  }
}
