// A change that's made by hand: one tool, pressed on a tile and perhaps dragged over others.
import math { tau }
import ./grid { Heading, Spot, column_of, row_of, tile_count, toward }
import ./room { Room, Tile }

// The eraser is the tool that puts a bare tile.
pub type Tool = put(Tile) | vacuum

// `spots` are the tiles that were touched, in order.
pub data Stroke { tool: Tool, spots: List<Spot> } where not spots.is_empty()

pub fn Stroke.tip(self) -> Spot { @spots[@spots.size - 1] }

// A quick drag jumps over tiles, so this walks through those in between.
pub fn Stroke.drag_to(edit self, spot: Spot) {
  while heading_between(@tip(), spot) is some(heading) {
    @spots.push(toward(@tip(), heading, 1) else panic("a step toward a tile stays on the floor"))
  }
}

pub fn Stroke.applied_to(self, before: Room) -> Room {
  claim result.bin == before.bin
  claim every spot in 0..tile_count { @spots.has(spot) or result.floor[spot] == before.floor[spot] }

  // A tool that puts something puts it on each tile that it touched, except for a plant on the
  // vacuum, and doesn't move the vacuum.
  claim if @tool is :put(tile) {
    result.position == before.position
      and result.heading == before.heading
      and every spot in @spots {
        is_refused = tile == :plant and spot == before.position
        result.floor[spot] == if is_refused { before.floor[spot] } else { tile }
      }
  }

  // The vacuum's tool changes no tile. It sets the vacuum down where the stroke began, if it can.
  claim if @tool == :vacuum { result.floor == before.floor }
  claim if @tool == :vacuum {
    if before.floor[@spots[0]] == :plant { result == before } else { result.position == @spots[0] }
  }

  // The vacuum never ends up inside a plant.
  claim before.is_in_plant() or not result.is_in_plant()

  var room = before
  match @tool {
    :put(tile) => for spot in @spots {
      invariant tile != :plant or room.floor[room.position] == before.floor[room.position]

      if tile != :plant or spot != room.position { room.floor[spot] = tile }
    }
    :vacuum => set_down(edit room, @spots[0], @tip())
  }

  room
}

// The vacuum faces the way that it was dragged. A tap on the vacuum itself turns it a little.
fn set_down(edit room: Room, spot: Spot, facing: Spot) {
  if room.floor[spot] == :plant { return }
  if heading_between(spot, facing) is some(heading) {
    room.heading = heading
  } else if spot == room.position {
    room.heading = room.heading.turned(:veer_right)
  }

  room.position = spot
}

// The nearest of the eight headings, or none if the two tiles are the same.
fn heading_between(from: Spot, to: Spot) -> Heading? {
  if from == to { return none }
  clockwise = F64(column_of(to) - column_of(from)).atan2(F64(row_of(from) - row_of(to)))
  Heading.all[(clockwise / tau * 8.0).round().to_int_clamped(-4, 4).floor_mod(8)]
}
