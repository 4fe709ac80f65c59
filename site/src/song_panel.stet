// The song's parts, how long it is, and what's playing of it.
import icons { Icon }
import ./midi
import ./player
import ./recital { Recital }
import ./scrolling
import ./shelf
import ./song { Part, Way, most_laps, most_parts }

pub view SongPanel() {
  live song = shelf.song
  live seconds = @song.seconds(player.beats_a_minute)

  <section id="song" class="panel" tabindex="-1" aria-label="The song">
    <header>
      <h2>"The song"</h2>
      <p class="length" role="status">
        "{@song.length().with_commas()} beats, {@seconds / 60}:{(@seconds % 60).zero_pad(2)}"
      </p>
    </header>
    if shelf.is_song_damaged {
      <p class="alert danger" role="alert">
        "The song is damaged. Add a groove to begin a new one."
      </p>
    } else if @song.parts.is_empty() {
      <p class="muted">"Add a groove from the songbook to begin a song."</p>
    } else {
      <ol>
        for index, part in @song.parts { <PartRow part={part} number={index + 1}/> }
      </ol>
    }
    if @song.is_full() {
      <p class="muted">"A song can have at most {most_parts} parts."</p>
    }
    <div class="row">
      if recital.is_playing {
        <button on.click={recital.stop()}><Icon name={icons.square}/>"Stop song"</button>
      } else {
        <button disabled={@song.parts.is_empty()} on.click={play(event)}>
          <Icon name={icons.play}/>"Play song"
        </button>
      }
      <button disabled={@song.parts.is_empty()} on.click={save_midi()}>
        <Icon name={icons.download}/>"Save MIDI"
      </button>
    </div>
  </section>
}

fn play(click: PointerEvent) {
  recital.play(shelf.song)
  scrolling.return_to_room(click)
}

fn save_midi() {
  bytes = midi.write(shelf.song, player.beats_a_minute)
  Files.download(Files.from_bytes("song.mid", "audio/midi", bytes))
}

// This takes the place of the panel on the tape's loops.
pub view NowPlaying(current: Recital) {
  live kept = current.part().kept

  <section class="panel now-playing" aria-label="Now playing">
    <h2><Icon name={icons.list_music}/>"Playing the song"</h2>
    <p role="status">"{@kept.name}: {@kept.groove.tuning.label()}"</p>
    <progress
      aria-label="The song so far"
      value={current.at + 1}
      max={current.song.length()}
    ></progress>
  </section>
}

view PartRow(part: Part, number: Int) {
  <li>
    <span class="title">"{number}. {part.kept.name}"</span>
    <select
      aria-label="Laps of part {number}"
      value={part.laps}
      on.change={shelf.change_song((edit song) => song.set_laps(part.id, value))}
    >
      for laps in 1..=most_laps {
        <option value="{laps}">{laps.with_noun("lap", "laps")}</option>
      }
    </select>
    <MoveButton id={part.id} number={number} way={:up} is_at_end={number == 1}/>
    <MoveButton
      id={part.id}
      number={number}
      way={:down}
      is_at_end={number == shelf.song.parts.size}
    />
    <button
      class="small ghost icon"
      aria-label="Remove part {number}"
      on.click={shelf.change_song((edit song) => song.remove(part.id))}
    >
      <Icon name={icons.x}/>
    </button>
  </li>
}

// A button that was `disabled` would lose the focus as its part reached the end.
view MoveButton(id: Str, number: Int, way: Way, is_at_end: Bool) {
  <button
    class="small ghost icon"
    aria-label="Move part {number} {way.name}"
    aria-disabled={is_at_end}
    on.click={shelf.change_song((edit song) => song.move(id, way))}
  >
    <Icon name={if way == :up { icons.arrow_up } else { icons.arrow_down }}/>
  </button>
}
