// The buttons that play the tape, and the slider that rewinds it.
import icons { Icon }
import ./player
import ./recital { Recital }
import ./reel
import ./roll { Roll }
import ./take { Take }

// Brings the room back into view from further down the page, with the focus where Space is of use.
pub fn return_to_room() {
  Window.focus("play")
  Window.scroll_into_view("room")
}

// The big button and Space both do this.
pub fn press_play() {
  if recital.is_playing { recital.stop() } else { player.toggle() }
}

pub view Deck() {
  // Playing and rewinding never begin a take, which is the only way to get a new collection.
  claim never uses Take.new except [reel.first_tape]

  <section class="panel deck" aria-label="Tape">
    <Roll/>
    <div class="transport">
      <button
        class="ghost icon"
        aria-label="Step back"
        data-tip="Step back"
        disabled={reel.tape.is_at_start() or recital.is_playing}
        on.click={player.step_back()}
      >
        <Icon name={icons.step_back}/>
      </button>
      <button id="play" class="primary play" on.click={press_play()}>
        if recital.is_playing {
          <Icon name={icons.square}/>"Stop song"
        } else {
          <Icon name={if player.is_playing { icons.pause } else { icons.play }}/>
          if player.is_playing { "Pause" } else { "Play" }
        }
      </button>
      <button
        class="ghost icon"
        aria-label="Step forward"
        data-tip="Step forward"
        disabled={recital.is_playing}
        on.click={player.step_forward()}
      >
        <Icon name={icons.step_forward}/>
      </button>
      <Rewinder/>
    </div>
  </section>
}

view Rewinder() {
  live counter = "Take {reel.tape.current + 1}, beat {reel.tape.number.with_commas()}"

  <div class="rewinder">
    <div class="takes">
      for index, recorded in reel.tape.takes key index {
        <Stretch
          floors={recorded.beats.size}
          looping={recorded.lap().size}
          is_current={index == reel.tape.current}
        />
      }
    </div>
    <input
      type="range"
      aria-label="Rewind"
      aria-valuetext={@counter}
      data-tip="Drag to rewind to any earlier floor"
      min="0"
      max={reel.tape.place_count() - 1}
      value={reel.tape.place()}
      disabled={recital.is_playing}
      on.input={player.rewind_to(value)}
    />
  </div>
  <span class="counter">
    if recital.current is some(current) { {song_counter(current)} } else { {@counter} }
  </span>
}

fn song_counter(current: Recital) -> Text {
  place = current.song.place_of(current.at)
  (lap, beat) = current.part().lap_and_beat(place.number)
  "Part {place.index + 1}, lap {lap}, beat {beat.with_commas()}"
}

// One take's share of the slider's track, of which the last `looping` floors are its loop.
view Stretch(floors: Int, looping: Int, is_current: Bool) {
  <div class="stretch" class.current={is_current} style.flex-grow={floors}>
    if looping > 0 {
      <div class="looping" style.width="{100.0 * F64(looping) / F64(floors)}%"></div>
    }
  </div>
}
