test "each letter is a tile" {
  floor = read("roygbvP.....\n" + ".".repeat(84)) else panic("it's a whole floor")
  expect floor[..8] == [
    :note(:red), :note(:orange), :note(:yellow), :note(:green), :note(:blue), :note(:violet),
    :plant, :bare,
  ]
}

test "any room reads back" (room: Room) { expect unpack(pack(room)) == room }
test "any floor reads back" (floor: [Tile; tile_count]) { expect read(write(floor)) == floor }

expect read(".".repeat(each(0, 95, 97))) is none
expect read("x" + ".".repeat(95)) is none
expect read("é" + ".".repeat(94)) is none
