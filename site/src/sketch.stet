// A floor written as text, with a letter for each tile, row after row.
import ./grid { tile_count }
import ./room { Color, Tile }

// A note is written as the first letter of its color.
fn letter_of(tile: Tile) -> Str {
  match tile {
    :bare => "."
    :plant => "P"
    :note(color) => color.name.first_bytes(1)
  }
}

fn tile_of(letter: u8) -> Tile? {
  match letter {
    '.' => :bare
    'P' => :plant
    else => :note(try Color.all.first_where(color => color.name[0] == letter))
  }
}

pub fn write(floor: [Tile]) -> Text { floor.map(tile => letter_of(tile)).join("") }

// Line breaks are skipped. Returns none unless there's exactly one letter for each tile.
pub fn read(text: Str) -> [Tile; tile_count]? {
  letters = text.replace("\n", "")
  if letters.size != tile_count { return none }
  var floor = [Tile.bare; tile_count]
  for spot in 0..tile_count { floor[spot] = try tile_of(letters[spot]) }
  floor
}
