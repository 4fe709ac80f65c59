// The list of kept grooves.
import icons { Icon }
import widgets/dialog
import ./groove { Groove }
import ./habits { color_count }
import ./player
import ./recital
import ./room { Color }
import ./scrolling
import ./shelf
import ./songbook { Kept, Refusal }

// The songbook is below the room, which may fill the window.
pub view SongbookButton() {
  <button class="ghost" on.click={scrolling.go_to_songbook(event)}>
    <Icon name={icons.book_open}/>"Songbook"
  </button>
}

pub view SongbookPanel() {
  <section id="songbook" class="panel" tabindex="-1" aria-label="The songbook">
    <h2>"The songbook"</h2>
    if shelf.damaged_count > 0 { <Damage count={shelf.damaged_count}/> }
    if shelf.grooves.is_empty() {
      <p class="muted">"When the tune is in a groove, press Keep, and it will stay here."</p>
    }
    <ol>
      for kept in shelf.grooves { <Entry kept={kept}/> }
    </ol>
  </section>
}

view Damage(count: Int) {
  <div class="alert danger damage" role="alert">
    if count == 1 {
      <p>"A kept groove is damaged, so it and its parts are left out."</p>
    } else {
      <p>"{count} kept grooves are damaged, so they and their parts are left out."</p>
    }
    <button class="small" on.click={shelf.discard_damaged()}>"Discard"</button>
  </div>
}

view Entry(kept: Kept) {
  live groove = kept.groove
  live size = @groove.recording.lap_label()
  live parts = shelf.song.parts_with(kept.id)
  var is_renaming = false

  <li>
    <div class="about">
      <h3>{kept.name}</h3>
      <p class="size">{@size}</p>
      <p class="sound">{@groove.tuning.label()}</p>
    </div>
    <Tune groove={@groove} label="The tune of {kept.name}"/>
    <div class="buttons">
      <button
        class="small"
        aria-label="Open {kept.name}"
        disabled={recital.is_playing}
        on.click={open(@groove, event)}
      >
        "Open"
      </button>
      <button
        class="small"
        aria-label="Add to song: {kept.name}"
        disabled={shelf.song.is_full()}
        on.click={shelf.add_part(kept.id)}
      >
        "Add to song"
      </button>
      <button class="small ghost" aria-label="Rename {kept.name}" on.click={@is_renaming = true}>
        "Rename"
      </button>
      <button class="small ghost" aria-label="Delete {kept.name}" on.click={ask_to_delete(kept)}>
        "Delete"
      </button>
      if @parts > 0 {
        <small class="uses">"In {@parts.with_noun("part", "parts")}"</small>
      }
    </div>
    if @is_renaming { <Renaming kept={kept} on.close={@is_renaming = false}/> }
  </li>
}

fn open(groove: Groove, click: PointerEvent) {
  player.open(groove)
  scrolling.return_to_room(click)
}

action ask_to_delete(kept: Kept) {
  skip if running

  loop {
    parts = shelf.song.parts_with(kept.id)
    is_agreed = await dialog.confirm(
      "Delete “{kept.name}”?",
      detail: "{parts.with_noun("part", "parts")} of the song will go too.",
      accept: "Delete",
      is_destructive: true,
    )

    if not is_agreed { return }

    // Another tab may have added parts while the question was up, and then it's asked again.
    if shelf.song.parts_with(kept.id) <= parts { return shelf.delete(kept.id) }
  }
}

view Renaming(kept: Kept, on.close) {
  var typed = kept.name
  var refusal: Refusal? = none

  fn rename() {
    @refusal = none
    is_stored = shelf.rename(kept.id, @typed) catch Refusal(reason) {
      @refusal = reason
      return
    }

    if is_stored { on.close() }
  }

  <dialog.Dialog aria-label="Rename a groove" on.close={on.close()}>
    <form on.submit={rename()}>
      <h2>"Rename a groove"</h2>
      <label>
        "Name"
        <input
          autofocus
          autocomplete="off"
          aria-invalid={@refusal is not none}
          value={edit @typed}
        />
      </label>
      if @refusal is some(refusal) { <p class="danger" role="alert">{refusal.reason}</p> }
      <footer>
        <button type="button" on.click={on.close()}>"Cancel"</button>
        <button class="primary">"Save"</button>
      </footer>
    </form>
  </dialog.Dialog>
}

// A piano roll of one lap, with a path for each color however long the lap is.
view Tune(groove: Groove, label: Str) {
  <svg
    class="tune"
    viewBox="0 0 {groove.length()} {color_count}"
    preserveAspectRatio="none"
    role="img"
    aria-label={label}
  >
    for color in Color.all { <path class="ink-{color.name}" d={dashes(groove, color)}/> }
  </svg>
}

fn dashes(groove: Groove, color: Color) -> Text {
  var path = ""
  for at, beat in groove.recording.lap() {
    if beat.move.note() == color { path.add("M{at}.1 {color_count - 1 - Int(color)}.5h.8") }
  }

  path
}
