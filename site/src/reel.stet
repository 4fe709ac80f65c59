// The page's one tape. Only this file can assign to it, and package.stet lets other files call
// only `change`. So the claim below covers their handlers and tasks, and any that's added later.
import ./recital
import ./session
import ./tape { Tape }

pub var tape = session.first_tape()

// While the song plays, the controls that lead here are unavailable. One that was missed panics.
pub fn change(step: fn(edit Tape)) {
  if recital.is_playing { panic("the tape can't change while the song plays") }
  without_loss(edit @tape, step)
}

// This is proved for each step that the page passes to `change`.
fn without_loss(edit tape: Tape, step: fn(edit Tape)) {
  claim tape.keeps(old tape)

  step(edit tape)
}
