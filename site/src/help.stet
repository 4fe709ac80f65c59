// The dialog that explains the page.
import icons { Icon }
import widgets/dialog
import widgets/shortcuts
import ./keys
import ./room { bin_capacity }
import ./song { most_laps, most_parts }

var is_open = false

pub fn open() { @is_open = true }

pub view HelpButton() {
  <button class="ghost" on.click={open()}><Icon name={icons.info}/>"Help"</button>
  if @is_open {
    <dialog.Dialog class="help" aria-label="How it works" on.close={@is_open = false}>
      <header>
        <h2>"How it works"</h2>
        <button class="ghost icon" aria-label="Close" on.click={@is_open = false}>
          <Icon name={icons.x}/>
        </button>
      </header>
      <Explanation/>
      <shortcuts.Sheet class="keys" commands={keys.commands}/>
    </dialog.Dialog>
  }
}

view Explanation() {
  <p>
    <strong>"The vacuum is the playhead. "</strong>
    "It rolls one tile each beat, plays the note that it meets, and follows its habit for that "
    "color. Its bin holds {bin_capacity} notes, and when that's full it swallows no more."
  </p>
  <p>
    <strong>"The cat is the composer. "</strong>
    "She paws notes out of the bin onto bare tiles. Between them they never lose a note or make "
    "one, but the tune keeps changing."
  </p>
  <p>
    <strong>"She can keep time. "</strong>
    "For a march or a waltz, have her paw on every 2nd, 3rd or 4th beat, as the counter shows them. "
    "Every beat counts, even while she sleeps, and a go that she can't use is lost. "
    "Each new take begins her count again."
  </p>
  <p>
    <strong>"Sometimes it settles. "</strong>
    "Once the floor, the bin, the position and the heading all repeat, the same beats will go "
    "round for ever. That loop is traced in gold. If the cat keeps time, they have to repeat from "
    "one of her beats to another."
  </p>
  <p>
    <strong>"You can't spoil it. "</strong>
    "Draw on the floor or change a habit whenever you like. Each change begins a new take at the "
    "end of the tape, and the slider goes back to any floor since you opened this tab. "
    "Press the counter to choose any take by its number, and go to its beat 0. "
    "From the start of a take, Step back undoes the change that began it."
  </p>
  <p>
    <strong>"The tape belongs to this tab. "</strong>
    "It's still there if you reload, or leave and come back, and it ends when you close the tab. "
    "Share copies a link that keeps the take that you're in."
  </p>
  <p>
    <strong>"The songbook is for keeps. "</strong>
    "While the tune is in a groove, Keep adds it to the songbook, with its scale and instrument. "
    "Open puts it on the tape as a new take. The songbook and the song stay in this browser, and "
    "all its tabs share them."
  </p>
  <p>
    <strong>"Grooves make a song. "</strong>
    "Add up to {most_parts} parts, each a kept groove for 1 to {most_laps} laps. Play song plays it "
    "once while the tape waits, and Stop song or Space ends it early. Save MIDI downloads it for "
    "music software, with tracks for the melody, the bass, the cat and the drums."
  </p>
}
