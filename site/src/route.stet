// The vacuum's path on the floor: its loop once it has one, and until then the next few tiles.
import ./beat { Beat }
import ./layout { x_of, y_of }
import ./player
import ./reel

const beats_shown = 8

fn points(beats: [Beat]) -> Text {
  beats.map(beat => "{x_of(beat.room.position)},{y_of(beat.room.position)}").join(" ")
}

pub view Route() {
  if reel.tape.loop_now() is none {
    <polyline
      class="ahead"
      points="{points([player.now])} {points(player.upcoming[..beats_shown])}"
    />
  } else {
    <polygon class="lap" points={points(reel.tape.playing().lap())}/>
  }
}
