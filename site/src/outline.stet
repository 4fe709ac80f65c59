// A tape in brief. A take's floors all follow from its first room and its habits, so they can be
// left out, and recorded again.
import ./habits { Habits }
import ./room { Room }
import ./take { same_start_same_take }
import ./tape { Mark, Tape }

// How a take began, and the number of the newest beat that it has recorded.
pub data Entry { room: Room, habits: Habits, origin: Mark, last: Size }

pub data Outline { takes: List<Entry>, playhead: Mark }

spec fn is_entry_of(entry: Entry, tape: Tape, index: Int) -> Bool {
  0 <= index < tape.takes.size
    and entry.room == tape.takes[index].beats[0].room
    and entry.habits == tape.takes[index].habits
    and entry.origin == tape.origins[index]
}

spec fn Outline.describes(self, tape: Tape) -> Bool {
  @playhead == tape.playhead and @takes.size == tape.takes.size and every index, entry in @takes {
    is_entry_of(entry, tape, index) and entry.last == tape.takes[index].beats.size - 1
  }
}

pub fn of(tape: Tape) -> Outline {
  claim result.describes(tape)

  var takes = List<Entry>()
  for index, recorded in tape.takes {
    takes.push(Entry {
      room: recorded.beats[0].room,
      habits: recorded.habits,
      origin: tape.origins[index],
      last: recorded.last(),
    })
  }

  Outline { takes, playhead: tape.playhead }
}

// Whether this has every floor that `earlier` had, in its place.
pub fn Outline.continues(self, earlier: Outline) -> Bool {
  @takes.size >= earlier.takes.size and every index, entry in earlier.takes {
    @takes[index].last >= entry.last and entry == Entry { ..@takes[index], last: entry.last }
  }
}

// Records whatever the outline has that the tape lacks, and moves the playhead. Returns false if
// the outline is of some other tape, or of none.
pub fn Outline.replay_onto(self, edit tape: Tape) -> Bool {
  claim tape.keeps(old tape)
  claim if result { @describes(tape) }
  claim every original: Tape {
    if @describes(original) and original.keeps(old tape) { result }
  }

  prove every original: Tape {
    if @describes(original) and original.keeps(tape) { @continues(of(tape)) }
  }

  if not @continues(of(tape)) { return false }
  for index, entry in @takes {
    invariant tape.keeps(old tape) and index <= tape.takes.size <= @takes.size
    invariant every at, recorded in tape.takes {
      is_entry_of(@takes[at], tape, at)
        and recorded.last() <= @takes[at].last
        and (at >= index or recorded.last() == @takes[at].last)
    }

    if index == tape.takes.size {
      prove every original: Tape {
        if @describes(original) { not entry.room.is_in_plant() and tape.has(entry.origin) }
      } by {
        same_start_same_take(tape.takes[entry.origin.index], original.takes[entry.origin.index])
      }

      if entry.room.is_in_plant() or not tape.has(entry.origin) { return false }
      tape.jump(entry.origin)
      tape.begin_take(entry.room, entry.habits)
    }

    tape.jump(Mark { index, number: 0 })
    tape.skip_to_loop(entry.last - tape.current_take().last())
    prove every original: Tape {
      if @describes(original) { tape.current_take().last() == entry.last }
    } by {
      same_start_same_take(tape.current_take(), original.takes[index])
    }

    if tape.current_take().last() != entry.last { return false }
  }

  prove every original: Tape {
    if @describes(original) { tape.has(@playhead) }
  } by {
    same_start_same_take(tape.takes[@playhead.index], original.takes[@playhead.index])
  }

  if not tape.has(@playhead) { return false }
  tape.jump(@playhead)
  true
}

// Returns none if no tape could have this outline.
pub fn Outline.replay(self) -> Tape? {
  claim if result is some(tape) { @describes(tape) }
  claim every original: Tape {
    if @describes(original) { result is not none }
  }

  first = try @takes.first()
  if first.room.is_in_plant() { return none }
  var tape = Tape(first.room, first.habits)
  if @replay_onto(edit tape) { tape } else { none }
}

// An outline gives back every floor in its place and no others, with each take's habits, loop and
// origin, and with the playhead on the same beat.
pub proof fn nothing_is_lost(original: Tape, outline: Outline) {
  require outline.describes(original)
  claim if outline.replay() returns replayed {
    replayed is some(tape)
      and tape.keeps(original)
      and original.keeps(tape)
      and tape.playhead == original.playhead
      and tape.now() == original.now()
      and every index, recorded in tape.takes { recorded.settled == original.takes[index].settled }
  }

  if outline.replay() returns some(tape) {
    prove every index, recorded in tape.takes {
      recorded.beats == original.takes[index].beats
        and recorded.settled == original.takes[index].settled
    } by {
      same_start_same_take(recorded, original.takes[index])
    }
  }
}
