// A room at one moment: the floor, the bin, and where the vacuum is and which way it faces.
import json { Json }
import ./grid { Heading, Spot, tile_count }

pub const bin_capacity = 8

// A note is known by its color. They go from the lowest pitch to the highest.
pub table Color | label: Str {
  red           | "Red"
  orange        | "Orange"
  yellow        | "Yellow"
  green         | "Green"
  blue          | "Blue"
  violet        | "Violet"
}

Color is Json

// There's no way to write a tile that holds two notes.
pub type Tile = bare | note(Color) | plant

// The oldest note comes first.
pub type Bin = List<Color> where it.size <= bin_capacity

// This is all that the vacuum and the cat go by, apart from her count. So two rooms that are equal
// have the same future, if they come at the same point in her bar.
pub data Room {
  position: Spot,
  heading: Heading,
  bin: Bin = [],
  floor: [Tile; tile_count] = [Tile.bare; tile_count],
}

pub fn Room.on_floor(self, color: Color) -> Size { @floor.count(tile => tile == :note(color)) }
pub fn Room.in_bin(self, color: Color) -> Size { @bin.count(stored => stored == color) }

pub fn Room.note_count(self) -> Int {
  // It's the whole collection, which is the one that a take keeps.
  claim result == Color.all.sum(color => copies_in(self, color))

  Color.all.sum(color => @on_floor(color)) + @bin.size
}

pub fn Room.is_in_plant(self) -> Bool { @floor[@position] == :plant }

spec fn copies_in(room: Room, color: Color) -> Int {
  room.floor.count(tile => tile == :note(color)) + room.bin.count(stored => stored == color)
}

// Whether the two rooms have the same collection, counting the floor and the bin together.
pub spec fn have_same_notes(a: Room, b: Room) -> Bool {
  every color: Color { copies_in(a, color) == copies_in(b, color) }
}

pub fn Room.without_notes(self) -> Room {
  claim result.bin.is_empty() and result.position == @position and result.heading == @heading
  claim every spot in 0..tile_count {
    result.floor[spot] == if @floor[spot] == :plant { Tile.plant } else { :bare }
  }

  var room = Room { ..self, bin: [] }
  for edit tile in room.floor {
    if tile is :note(_) { tile = :bare }
  }

  room
}

// Moves the note that's under the vacuum to the bin. Returns false if there's none, or no space.
pub fn Room.swallow(edit self) -> Bool {
  claim have_same_notes(self, old self)
  claim result == (old @floor[@position] is :note(_) and old @bin.size < bin_capacity)
  claim if result { @floor[@position] == :bare } else { self == old self }

  :note(color) = @floor[@position] else return false
  if @bin.size == bin_capacity { return false }
  @bin.push(color)
  @floor[@position] = :bare
  true
}

// Moves a note from the bin to a tile. Returns false if that tile is taken.
pub fn Room.drop(edit self, slot: Size, spot: Spot) -> Bool {
  require slot < @bin.size
  claim have_same_notes(self, old self)
  claim result == (old @floor[spot] == :bare)
  claim if result { @floor[spot] == :note(old @bin[slot]) } else { self == old self }

  // Nothing that was on the floor is ever covered.
  claim every at in 0..tile_count { old @floor[at] == :bare or @floor[at] == old @floor[at] }

  if @floor[spot] != :bare { return false }
  @floor[spot] = :note(@bin.remove(slot))
  true
}
