// The page's one tape. Only this file can assign to it, and package.stet lets other files call
// only `change`. So the claim below covers their handlers and tasks, and any that's added later.
import router
import ./link
import ./presets
import ./recital
import ./snapshot
import ./tape { Tape }

pub var tape = first_tape()

// The page opens on the tape that the tab has kept, or else on the room in its address, if any.
fn first_tape() -> Tape {
  if kept_tape() is some(kept) {
    kept
  } else if link.read(router.fragment()) is some(opened) {
    Tape(opened.room, opened.habits)
  } else {
    Tape(presets.kitchen.room, presets.kitchen.habits)
  }
}

fn kept_tape() -> Tape? {
  kept = try snapshot.read(try Storage.get(:session, snapshot.key))
  kept.outline.replay()
}

// While the song plays, the controls that lead here are unavailable. One that was missed panics.
pub fn change(step: fn(edit Tape)) {
  if recital.is_playing { panic("the tape can't change while the song plays") }
  without_loss(edit @tape, step)
}

// This is proved for each step that the page passes to `change`.
fn without_loss(edit tape: Tape, step: fn(edit Tape)) {
  claim tape.keeps(old tape)

  step(edit tape)
}
