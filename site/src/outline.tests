import ./presets { kitchen }
import ./tape { TapeSteps, carry_out }

fn after(take tape: Tape, steps: TapeSteps) -> Tape {
  for step in steps { carry_out(edit tape, step) }
  tape
}

test "an outline gives back its tape, and brings an earlier copy up to date" (
  first: TapeSteps,
  then: TapeSteps,
) {
  var earlier = after(Tape(kitchen.room, kitchen.habits), first)
  later = after(earlier, then)
  expect of(later).replay() == later
  expect of(later).replay_onto(edit earlier) and earlier == later
}

// The first take has settled after 189 beats, and the second, which has 3, began at its beat 157.
fn two_takes() -> Tape {
  after(Tape(kitchen.room, kitchen.habits), [
    :skip(200),
    :change(kitchen.room.without_notes(), kitchen.habits),
    :play(3),
  ])
}

test "an outline that no tape could have is refused" {
  var outline = of(two_takes())
  match each(0..8) {
    0 => outline.takes.clear()
    1 => outline.takes[each(0, 1)].room.position = 10
    2 => outline.takes[0].last = 190
    3 => outline.takes[0].last = 156
    4 => outline.takes[0].origin.number = 1
    5 => outline.takes[1].origin = Mark { index: 1, number: 0 }
    6 => outline.playhead.index = 2
    else => outline.playhead.number = 4
  }

  expect outline.replay() is none
}

test "an outline that's behind the tape, or of another, leaves the tape alone" {
  behind = of(two_takes())
  var other = of(after(two_takes(), [:play(5)]))
  other.takes[1].habits.bounce = :back
  before = after(two_takes(), [:play(1)])
  var tape = copy before
  expect not each(behind, other).replay_onto(edit tape) and tape == before
}
