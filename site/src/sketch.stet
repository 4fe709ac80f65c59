// A floor written as text, with a letter for each tile, row after row. A room is packed with its
// floor like that, which is a tenth the size of the floor's JSON.
import format { Flat }
import json { Json }
import ./grid { Heading, Spot, tile_count }
import ./room { Bin, Color, Room, Tile }

pub data RoomFields is Json { floor: Text, bin: Bin, position: Spot, heading: Heading }

// A room in a link, a stored tape or a stored groove. Its fields are written among those of the
// record that holds it, and what people have shared and stored relies on their names and order.
pub type PackedRoom = Flat<RoomFields>

// A note is written as the first letter of its color.
fn letter_of(tile: Tile) -> Str {
  match tile {
    :bare => "."
    :plant => "P"
    :note(color) => color.name.first_bytes(1)
  }
}

fn tile_of(letter: u8) -> Tile? {
  match letter {
    '.' => :bare
    'P' => :plant
    else => :note(try Color.all.first_where(color => color.name[0] == letter))
  }
}

pub fn write(floor: [Tile]) -> Text { floor.map(tile => letter_of(tile)).join("") }

// Line breaks are skipped. Returns none unless there's exactly one letter for each tile.
pub fn read(text: Str) -> [Tile; tile_count]? {
  letters = text.replace("\n", "")
  if letters.size != tile_count { return none }
  var floor = [Tile.bare; tile_count]
  for spot in 0..tile_count { floor[spot] = try tile_of(letters[spot]) }
  floor
}

pub fn pack(room: Room) -> PackedRoom {
  Room { position, heading, bin, floor } = room
  Flat(RoomFields { floor: write(floor), bin, position, heading })
}

// Returns none if the floor can't be read.
pub fn unpack(packed: PackedRoom) -> Room? {
  RoomFields { floor, bin, position, heading } = packed.value
  Room { position, heading, bin, floor: try read(floor) }
}
