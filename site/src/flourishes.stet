// The animations that show what a beat did. Each ends with the floor looking as it really is.
import ./beat { Beat }
import ./grid { Spot }
import ./layout { onto, x_of, y_of }
import ./pieces { Note }
import ./stage

// A ripple outlasts its beat, so a few earlier ones stay in the picture.
const beats_rippling = 4

pub view Ripples() {
  live newest = stage.number

  for number in max(0, @newest - beats_rippling)..=@newest {
    beat = stage.beat_at(number)
    if beat.move.note() is some(color) {
      <g transform={onto(beat.room.position)}><circle class="ripple ink-{color.name}" r="26"/></g>
    }
  }
}

// A swallowed note is in the bin already, and this stands in for it until the vacuum arrives.
pub view Gulp(beat: Beat) {
  if beat.move is :swallowed(color) {
    <g transform={onto(beat.room.position)}><g class="gulp"><Note color={color}/></g></g>
  }
}

// Flies its children in from the vacuum, if this is the tile that the cat has just tossed a note
// to.
pub view Landing(beat: Beat, spot: Spot, children: view()) {
  if beat.toss?.spot == spot {
    <g
      class="landing"
      style.--from-x="{x_of(beat.room.position) - x_of(spot)}px"
      style.--from-y="{y_of(beat.room.position) - y_of(spot)}px"
    >
      children()
    </g>
  } else {
    children()
  }
}
