const start = Room { position: 14, heading: :east }

test "a drag gets to any tile, by way of neighbors" (from: Spot, to: Spot) {
  var stroke = Stroke { tool: :put(:bare), spots: [from] }
  stroke.drag_to(to)
  expect stroke.tip() == to
  expect stroke.spots.size
    == 1 + max((column_of(to) - column_of(from)).abs(), (row_of(to) - row_of(from)).abs())
}

test "a row of plants leaves a gap for the vacuum" {
  room = Stroke { tool: :put(:plant), spots: [13, 14, 15] }.applied_to(start)
  expect room.floor[13..16] == [:plant, :bare, :plant]
  expect Stroke { tool: :vacuum, spots: [13, 1] }.applied_to(room) == room
}

test "the vacuum is moved by a tap, aimed by a drag, and turned by a tap on itself" {
  expect Stroke { tool: :vacuum, spots: [40] }.applied_to(start)
    == Room { position: 40, heading: :east }
  expect Stroke { tool: :vacuum, spots: [40, 51] }.applied_to(start).heading == :southwest
  expect Stroke { tool: :vacuum, spots: [14] }.applied_to(start).heading == :southeast
}
