// The picture of the room at the playhead.
import ./grid { column_of, row_of }
import ./layout { floor_height, floor_width, onto, picture_height, tile, wall_height }
import ./pieces { Piece }
import ./player
import ./rider { Rider }
import ./room { Room }
import ./route { Route }
import ./wall { Wall }

fn describe(room: Room) -> Text {
  "The room. The vacuum is in column {column_of(room.position) + 1}, "
    + "row {row_of(room.position) + 1}, heading {room.heading.name}."
}

pub view Scene() {
  live room = player.now.room

  // A toss may leave too few notes to keep the cat awake, but it doesn't nod off in the act.
  live is_awake = player.habits.cat.is_awake(@room.bin) or player.now.toss is not none

  <svg
    id="room"
    viewBox="0 {-wall_height} {floor_width} {picture_height}"
    role="img"
    aria-label={describe(@room)}
  >
    <Wall lit={player.now.move.note()}/>
    <Tiles/>
    <Route/>
    for spot, held in @room.floor key spot {
      if held != :bare {
        <g class="piece" transform={onto(spot)}><Piece tile={held}/></g>
      }
    }
    <Rider beat={player.now} number={player.tape.number} is_awake={@is_awake}/>
  </svg>
}

view Tiles() {
  <pattern id="checks" width={2 * tile} height={2 * tile} patternUnits="userSpaceOnUse">
    for row in 0..2 {
      for column in 0..2 {
        <rect
          class="tile"
          class.shaded={row != column}
          x={column * tile + 1}
          y={row * tile + 1}
          width={tile - 2}
          height={tile - 2}
          rx="4"
        />
      }
    }
  </pattern>
  <rect class="grout" width={floor_width} height={floor_height}/>
  <rect fill="url(#checks)" width={floor_width} height={floor_height}/>
  <rect class="wall-shadow" width={floor_width} height="7"/>
}
