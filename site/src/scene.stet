// The picture of the room that the tape or the song has reached.
import ./flourishes { Gulp, Landing, Ripples }
import ./grid { Heading, Spot, column_of, row_of }
import ./hand
import ./layout { floor_height, floor_width, onto, picture_height, spot_near, tile, wall_height }
import ./pieces { Piece }
import ./player
import ./recital
import ./rider { Rider, Vacuum }
import ./room { Room }
import ./route { Route }
import ./stage
import ./stroke { Stroke }
import ./wall { Wall }

fn describe(room: Room) -> Text {
  "The room. The vacuum is in column {column_of(room.position) + 1}, "
    + "row {row_of(room.position) + 1}, heading {room.heading.name}."
}

fn describe_tile(room: Room, spot: Spot) -> Text {
  contents = match room.floor[spot] {
    :bare => "bare"
    :plant => "plant"
    :note(color) => "{color.name} note"
  }

  "Column {column_of(spot) + 1}, row {row_of(spot) + 1}: {contents}"
}

// The event gives pixels on the screen, and the picture may be drawn at any size.
fn point_of(event: PointerEvent) -> (F64, F64) {
  scale = F64(floor_width) / event.width
  (event.x * scale, event.y * scale - F64(wall_height))
}

fn press(event: PointerEvent) {
  (x, y) = point_of(event)
  if event.button == 0 and y >= 0.0 { hand.press(event.id, spot_near(x, y)) }
}

fn drag(event: PointerEvent) {
  (x, y) = point_of(event)
  hand.drag(event.id, spot_near(x, y))
}

fn press_key(event: KeyEvent) {
  match event.key {
    "ArrowUp" => hand.move_cursor(:north)
    "ArrowRight" => hand.move_cursor(:east)
    "ArrowDown" => hand.move_cursor(:south)
    "ArrowLeft" => hand.move_cursor(:west)
    "Enter" => hand.tap_cursor()
    "Escape" => hand.cancel()
    else => return
  }

  event.prevent_default()
}

pub view Scene() {
  live room = stage.now.room

  // A toss may leave too few notes to keep the cat awake, but it doesn't nod off in the act.
  live is_awake = stage.habits.cat.is_awake(@room.bin) or stage.now.toss is not none

  <svg
    id="room"
    viewBox="0 {-wall_height} {floor_width} {picture_height}"
    role="application"
    tabindex="0"
    class.locked={recital.is_playing}
    aria-label={describe(@room)}
    on.pointerdown={press(event)}
    on.pointermove={drag(event)}
    on.pointerup={hand.release(event.id)}
    on.pointercancel={hand.lose(event.id)}
    on.keydown={press_key(event)}
  >
    <Wall lit={stage.now.move.note()}/>
    <Tiles/>
    <Route/>
    <Ripples/>
    <Gulp key={stage.number} beat={stage.now}/>
    for spot, held in @room.floor key spot {
      if held != :bare {
        <g class="piece" transform={onto(spot)}>
          <Landing beat={stage.now} spot={spot}><Piece tile={held}/></Landing>
        </g>
      }
    }
    <Rider beat={stage.now} number={stage.number} is_awake={@is_awake}/>
    if hand.unfinished is some(unfinished) { <Preview unfinished={unfinished}/> }
    <g class="cursor" transform={onto(hand.cursor)}><Square/></g>
  </svg>
  <p
    id="cursor-says"
    class="sr-only"
    aria-live={if player.is_playing or recital.is_playing { "off" } else { "polite" }}
  >
    {describe_tile(@room, hand.cursor)}
  </p>
}

view Preview(unfinished: Stroke) {
  live outcome = unfinished.applied_to(stage.now.room)

  <g class="preview">
    if unfinished.tool is :put(held) {
      for spot in Set.of(unfinished.spots) {
        <g class.erased={held == :bare} transform={onto(spot)}>
          if held == :bare { <Square/> } else { <Piece tile={held}/> }
        </g>
      }
    } else {
      <g transform={onto(@outcome.position)}>
        <Vacuum heading={@outcome.heading}/>
        <path d="M-11 -36 L0 -52 L11 -36 Z" transform="rotate({@outcome.heading.degrees()})"/>
      </g>
    }
  </g>
}

view Square() {
  <rect x={2 - tile / 2} y={2 - tile / 2} width={tile - 4} height={tile - 4} rx="6"/>
}

view Tiles() {
  <pattern id="checks" width={2 * tile} height={2 * tile} patternUnits="userSpaceOnUse">
    for row in 0..2 {
      for column in 0..2 {
        <rect
          class="tile"
          class.shaded={row != column}
          x={column * tile + 1}
          y={row * tile + 1}
          width={tile - 2}
          height={tile - 2}
          rx="4"
        />
      }
    }
  </pattern>
  <rect class="grout" width={floor_width} height={floor_height}/>
  <rect fill="url(#checks)" width={floor_width} height={floor_height}/>
  <rect class="wall-shadow" width={floor_width} height="7"/>
}
