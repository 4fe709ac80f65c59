// Says whether the tune has settled, and lists the grooves that have been found.
import icons { Icon }
import widgets/floating
import widgets/menus
import widgets/toasts
import ./groove
import ./music
import ./player
import ./reel
import ./session
import ./shelf
import ./take { Loop, Take }
import ./tape { Mark }

pub view LoopPanel() {
  live found = reel.tape.loop_now()
  live is_grooving = @found is not none and player.has_groove

  <section class="panel loops" class.grooving={@is_grooving} aria-label="Loops">
    <div class="verdict" role="status">
      if @found is some(found) {
        <Settled found={found} notes={reel.tape.current_take().notes_in_lap()}/>
      } else {
        <h2><Icon name={icons.route}/>"Still wandering"</h2>
        if reel.tape.current_take().settled is some(later) {
          <p>"This take settles at beat {later.start.with_commas()}."</p>
        } else {
          <p>"There's no loop yet."</p>
        }
      }
    </div>
    <div class="buttons">
      if @found is none {
        <button
          class="small"
          data-tip="Run on in silence, to look for a loop"
          on.click={skip_ahead()}
        >
          <Icon name={icons.fast_forward}/>"Skip ahead"
        </button>
      }
      if @is_grooving {
        <button class="small" on.click={keep()}><Icon name={icons.bookmark_plus}/>"Keep"</button>
      }
      <Grooves/>
    </div>
  </section>
}

fn skip_ahead() {
  claim never uses Take.new except [session.first_tape]

  player.skip_ahead()
  if reel.tape.loop_now() is none {
    toasts.show("There's no loop in the first {reel.tape.playhead.number.with_commas()} beats.")
  }
}

fn keep() {
  shelf.keep(
    groove.from_take(reel.tape.current_take(), music.tuning) else panic("it's in a groove")
  )
}

view Settled(found: Loop, notes: Int) {
  <h2>
    <Icon name={icons.repeat}/>
    "{if notes > 0 { "In a groove" } else { "In a rut" }} of {found.length().with_commas()} beats"
  </h2>
  <p>
    "Floor, bin, position and heading all repeat from beat {found.start.with_commas()}. "
    if notes > 0 {
      "Each lap plays {notes.with_noun("note", "notes")}."
    } else {
      "Put a note in its path."
    }
  </p>
}

view Grooves() {
  live grooves = reel.tape.grooves()

  if not @grooves.is_empty() {
    <menus.Menu class="small" placement={floating.Placement { align: :end }}>
      view label() {
        <Icon name={icons.disc_3}/>{@grooves.size.with_noun("groove", "grooves")}
      }
      for index in @grooves {
        recorded = reel.tape.takes[index]
        if recorded.settled is some(found) {
          <menus.MenuItem on.click={player.play_from(Mark { index, number: found.start })}>
            "Take {index + 1}: {recorded.lap_label()}"
          </menus.MenuItem>
        }
      }
    </menus.Menu>
  }
}
