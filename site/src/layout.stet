// Where things are in the picture of the room. The floor's top left corner is at the origin, with
// the back wall above it.
import ./grid { Spot, column_of, columns, row_of, rows }

pub const tile = 60
pub const floor_width = columns * tile
pub const floor_height = rows * tile
pub const wall_height = 84
pub const picture_height = wall_height + floor_height

pub fn x_of(spot: Spot) -> Int { column_of(spot) * tile + tile / 2 }
pub fn y_of(spot: Spot) -> Int { row_of(spot) * tile + tile / 2 }

// The SVG transform that puts a drawing in the middle of a tile.
pub fn onto(spot: Spot) -> Text { "translate({x_of(spot)} {y_of(spot)})" }

// The tile that's nearest to a point of the picture.
pub fn spot_near(x: F64, y: F64) -> Spot {
  (y / F64(tile)).floor().to_int_clamped(0, rows - 1) * columns
    + (x / F64(tile)).floor().to_int_clamped(0, columns - 1)
}
