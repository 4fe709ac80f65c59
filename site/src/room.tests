test "a swallowed note goes to the end of the bin" {
  var room = Room { position: 5, heading: :east, bin: [:red] }
  room.floor[5] = :note(:blue)
  expect room.swallow()
  expect room == Room { position: 5, heading: :east, bin: [:red, :blue] }
  expect not room.swallow()
}

test "a full bin leaves the note on the floor" {
  var room = Room { position: 5, heading: :east, bin: List.filled(8, Color.red) }
  room.floor[5] = :note(:blue)
  expect not room.swallow()
  expect room.on_floor(:blue) == 1 and room.in_bin(:red) == 8
}

test "a note can only be dropped on a bare tile" {
  var room = Room { position: 5, heading: :east, bin: [:red, :green, :blue] }
  room.floor[8] = :plant
  expect room.drop(1, 7)
  expect not room.drop(0, 7) and not room.drop(0, 8)
  expect room.floor[7] == :note(:green) and room.bin == [:red, :blue]
}

// The claims about plants all rest on this helper.
test "the vacuum is in a plant only if that's on its own tile" {
  var room = Room { position: 5, heading: :east }
  room.floor[6] = :plant
  expect not room.is_in_plant() and Room { ..room, position: 6 }.is_in_plant()
}
