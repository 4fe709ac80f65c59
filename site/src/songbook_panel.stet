// The list of kept grooves.
import icons { Icon }
import ./groove { Groove }
import ./habits { color_count }
import ./room { Color }
import ./shelf
import ./songbook { Kept }

// The songbook is below the room, which may fill the window.
pub view SongbookButton() {
  <button
    class="ghost"
    on.click={
      Window.scroll_to("songbook")
      Window.focus("songbook")
    }
  >
    <Icon name={icons.book_open}/>"Songbook"
  </button>
}

pub view SongbookPanel() {
  <section id="songbook" class="panel" tabindex="-1" aria-label="The songbook">
    <h2>"The songbook"</h2>
    if shelf.grooves.is_empty() {
      <p class="muted">"When the tune is in a groove, press Keep, and it will stay here."</p>
    }
    <ol>
      for kept in shelf.grooves { <Entry kept={kept}/> }
    </ol>
  </section>
}

view Entry(kept: Kept) {
  live groove = kept.groove
  live notes = @groove.recording.notes_in_lap()

  <li>
    <div class="about">
      <h3>{kept.name}</h3>
      <p class="size">
        "{@notes.with_noun("note", "notes")} in {@groove.length().with_commas()} beats"
      </p>
      <p class="sound">"{@groove.tuning.scale.label}, {@groove.tuning.instrument.label}"</p>
    </div>
    <Tune groove={@groove} label="The tune of {kept.name}"/>
  </li>
}

// A piano roll of one lap, with a path for each color however long the lap is.
view Tune(groove: Groove, label: Str) {
  <svg
    class="tune"
    viewBox="0 0 {groove.length()} {color_count}"
    preserveAspectRatio="none"
    role="img"
    aria-label={label}
  >
    for color in Color.all { <path class="ink-{color.name}" d={dashes(groove, color)}/> }
  </svg>
}

fn dashes(groove: Groove, color: Color) -> Text {
  var path = ""
  for at, beat in groove.recording.lap() {
    if beat.move.note() == color { path.add("M{at}.1 {color_count - 1 - Int(color)}.5h.8") }
  }

  path
}
