// The buttons that play the tape, and the slider and the list of takes that rewind it.
import icons { Icon }
import widgets/floating
import widgets/menus
import ./player
import ./recital { Recital }
import ./reel
import ./roll { Roll }
import ./session
import ./song { PartBeat }
import ./take { Take }

// The big button and Space both do this.
pub fn press_play() {
  if recital.is_playing { recital.stop() } else { player.toggle() }
}

live playhead = reel.tape.playhead
live counter = "Take {@playhead.index + 1}, beat {@playhead.number.with_commas()}"

pub view Deck() {
  <section class="panel deck" aria-label="Tape">
    <Transport/>
    <TakeChoice/>
  </section>
}

// This is all of the deck but TakeChoice, and is a view only so that it can carry the claim. The
// compiler takes any menu's items to include those of Rooms, which do begin takes, so TakeChoice
// can't be under it. player.rewind_to_take makes the same claim for that.
view Transport() {
  // Playing and rewinding never begin a take, which is the only way to get a new collection.
  claim never uses Take.new except [session.first_tape]

  <Roll/>
  <button
    class="ghost icon"
    aria-label="Step back"
    data-tip="Step back"
    disabled={reel.tape.is_at_start() or recital.is_playing}
    on.click={player.step_back()}
  >
    <Icon name={icons.step_back}/>
  </button>
  <button id="play" class="primary play" on.click={press_play()}>
    if recital.is_playing {
      <Icon name={icons.square}/>"Stop song"
    } else {
      <Icon name={if player.is_playing { icons.pause } else { icons.play }}/>
      if player.is_playing { "Pause" } else { "Play" }
    }
  </button>
  <button
    class="ghost icon"
    aria-label="Step forward"
    data-tip="Step forward"
    disabled={recital.is_playing}
    on.click={player.step_forward()}
  >
    <Icon name={icons.step_forward}/>
  </button>
  <Rewinder/>
}

view Rewinder() {
  <div class="rewinder">
    <div class="takes">
      for index, recorded in reel.tape.takes key index {
        <Stretch
          floors={recorded.beats.size}
          looping={recorded.lap().size}
          is_current={index == reel.tape.playhead.index}
        />
      }
    </div>
    <input
      type="range"
      aria-label="Rewind"
      aria-valuetext={@counter}
      data-tip="Drag to rewind to any earlier floor"
      min="0"
      max={reel.tape.place_count() - 1}
      value={reel.tape.place()}
      disabled={recital.is_playing}
      on.input={player.rewind_to(value)}
    />
  </div>
}

// A long tape has more floors than the slider has pixels, so a drag can pass over a whole take.
// Unlike a <select>, this also reports a pick of the take that's chosen already.
view TakeChoice() {
  live count = reel.tape.takes.size
  live chosen = reel.tape.playhead.index

  <menus.Select
    class="take-choice"
    aria-label="Choose a take"
    placement={floating.Placement { align: :end }}
    disabled={recital.is_playing}
  >
    view label() {
      <span class="counter">
        if recital.current is some(current) { {song_counter(current)} } else { {@counter} }
      </span>
    }
    for index in 0..@count {
      <menus.Option selected={index == @chosen} on.click={player.rewind_to_take(index)}>
        "Take {index + 1}"
      </menus.Option>
    }
  </menus.Select>
}

fn song_counter(current: Recital) -> Text {
  PartBeat { index, number } = current.song.locate(current.at)
  (lap, beat) = current.part().lap_and_beat(number)
  "Part {index + 1}, lap {lap}, beat {beat.with_commas()}"
}

// One take's share of the slider's track, of which the last `looping` floors are its loop.
view Stretch(floors: Int, looping: Int, is_current: Bool) {
  <div class="stretch" class.current={is_current} style.flex-grow={floors}>
    if looping > 0 {
      <div class="looping" style.width="{100.0 * F64(looping) / F64(floors)}%"></div>
    }
  </div>
}
