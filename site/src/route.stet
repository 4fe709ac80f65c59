// The vacuum's path on the floor: its loop once it has one, and until then the next few tiles.
import ./grid { Spot }
import ./layout { x_of, y_of }
import ./stage

const beats_shown = 8

fn points(spots: [Spot]) -> Text { spots.map(spot => "{x_of(spot)},{y_of(spot)}").join(" ") }

pub view Route() {
  if stage.lap.is_empty() {
    <polyline
      class="ahead"
      points={points([stage.now.room.position] + stage.spots_of(stage.upcoming[..beats_shown]))}
    />
  } else {
    <polygon class="lap" points={points(stage.lap)}/>
  }
}
