// The tune as a piano roll, which scrolls under a fixed playhead.
import ./beat { Beat }
import ./habits { color_count }
import ./recital
import ./reel
import ./room { Color }
import ./stage

const beats_behind = 40
const beat_width = 12
const lane_height = 10
const width = (beats_behind + stage.beats_ahead + 1) * beat_width

// Each color has a lane, and the one below those is for bumps.
const height = (color_count + 1) * lane_height

fn lane_of(color: Color) -> Int { (color_count - 1 - Int(color)) * lane_height }

pub view Roll() {
  live number = stage.number

  <svg
    id="roll"
    viewBox="{-beats_behind * beat_width} 0 {width} {height}"
    preserveAspectRatio="xMidYMid slice"
    role="img"
    aria-label="The tune so far, and the beats to come"
  >
    for color in Color.all {
      <path
        class="lane"
        d="M{-beats_behind * beat_width} {lane_of(color) + lane_height / 2} h{width}"
      />
    }
    <g
      key={(recital.is_playing, reel.tape.playhead.index)}
      class="paper"
      style.translate="{-@number * beat_width}px"
    >
      for heard in max(0, @number - beats_behind)..=@number {
        <g class="heard"><Column number={heard} beat={stage.beat_at(heard)}/></g>
      }
      for index, beat in stage.upcoming key @number + index {
        <g class="coming"><Column number={@number + 1 + index} beat={beat}/></g>
      }
    </g>
    <rect
      class="playhead"
      x={-beat_width / 2 - 1}
      y="0.5"
      width={beat_width + 2}
      height={height - 1}
      rx="4"
    />
  </svg>
}

view Column(number: Int, beat: Beat) {
  live x = number * beat_width

  if beat.move.note() is some(color) {
    <rect
      class="played ink-{color.name}"
      x={@x - 5}
      y={lane_of(color) + 1}
      width="10"
      height="8"
      rx="3"
    />
  } else if beat.move == :bumped {
    <path class="bump" d="M{@x - 2} {height - 7} l4 4 m0 -4 l-4 4"/>
  }
  if beat.toss is some(toss) {
    <circle
      class="tossed ink-{toss.color.name}"
      cx={@x + beat_width / 2}
      cy={lane_of(toss.color) + lane_height / 2}
      r="2"
    />
  }
}
