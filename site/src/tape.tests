import ./groove { groove_in }
import ./habits { Cat }
import ./take { corner, shuttle }

// The first take has three beats along the top row, and the second has two along the next.
fn two_takes() -> Tape {
  var tape = Tape(corner, shuttle)
  for _ in 0..3 { tape.forward() }
  tape.begin_take_if_changed(Room { position: 12, heading: :east }, shuttle)
  for _ in 0..2 { tape.forward() }
  tape
}

fn positions(take tape: Tape) -> List<Int> {
  var found = List<Int>()
  for place in 0..tape.place_count() {
    tape.seek(place)
    found.push(tape.now().room.position)
  }

  found
}

expect positions(two_takes()) == [0, 1, 2, 3, 12, 13, 14]

test "stepping back crosses into the take before, and stops at the very start" {
  var tape = two_takes()
  for expected in [13, 12, 3, 2, 1, 0, 0] {
    tape.back()
    expect tape.now().room.position == expected
  }
}

test "a change after a rewind loses nothing" {
  var tape = two_takes()
  tape.seek(1)
  tape.begin_take_if_changed(Room { position: 50, heading: :north }, shuttle)
  expect tape.place() == 7 and positions(tape) == [0, 1, 2, 3, 12, 13, 14, 50]
}

test "an earlier take can be played on past where it was left" {
  var tape = two_takes()
  tape.seek(3)
  tape.forward()
  expect positions(tape) == [0, 1, 2, 3, 4, 12, 13, 14]
}

test "a change that changes nothing doesn't begin a take" {
  var tape = two_takes()
  tape.begin_take_if_changed(Room { position: 14, heading: :east }, shuttle)
  expect tape == two_takes()
}

test "loading the room that's showing begins a take just when the cat is partway through a bar" {
  habits = Habits { ..shuttle, cat: Cat { cue: :third_beat } }
  (beats, takes) = each((0, 1), (1, 2), (2, 2), (3, 1))
  var tape = Tape(corner, habits)
  for _ in 0..beats { tape.forward() }
  tape.begin_take_if_changed(tape.now().room, habits)
  expect tape.takes.size == 1
  tape.begin_take_if_changed_or_mid_bar(tape.now().room, habits)
  expect tape.takes.size == takes
}

test "a loop goes round without using more tape" {
  var tape = Tape(corner, shuttle)
  for _ in 0..100 { tape.forward() }
  expect tape.playhead.number == 100 and tape.place() == 4 and tape.place_count() == 25
}

test "skipping stops at the loop's start, and the beats before that aren't in it" {
  var room = corner, habits = shuttle
  room.floor[5] = :note(:red)
  habits.notes[0].swallows = true
  var tape = Tape(room, habits)
  tape.skip_to_loop(20)
  expect tape.playhead.number == 20 and tape.loop_now() is none
  tape.skip_to_loop(20)
  expect tape.playhead.number == 5 and tape.loop_now() == Loop { start: 5, end: 29 }
  tape.back()
  expect tape.loop_now() is none
}

test "a loop is still announced many laps on, and skipping from there goes back to its start" {
  var tape = Tape(corner, shuttle)
  for _ in 0..100 { tape.forward() }
  expect tape.loop_now() == Loop { start: 0, end: 24 }
  tape.back()
  expect tape.playhead.number == 99 and tape.now().room.position == 3
  tape.skip_to_loop(2000)
  expect tape.playhead.number == 0 and tape.place_count() == 25
}

pub type TapeStep = play(u8) | skip(u8) | rewind(u16) | step_back | change(Room, Habits)
pub type TapeSteps = List<TapeStep> where it.size <= 12

pub fn carry_out(edit tape: Tape, step: TapeStep) {
  match step {
    :play(beats) => for _ in 0..beats { tape.forward() }
    :skip(limit) => tape.skip_to_loop(limit)
    :rewind(place) => tape.seek(Int(place) % tape.place_count())
    :step_back => tape.back()
    :change(room, habits) => if not room.is_in_plant() { tape.begin_take_if_changed(room, habits) }
  }
}

fn at_playhead(tape: Tape) -> (Mark, Room, Habits) {
  (tape.playhead, tape.now().room, tape.current_take().habits)
}

test "every take steps back to what it changed, whatever has happened since" (steps: TapeSteps) {
  var tape = Tape(corner, shuttle)
  var changed = [at_playhead(tape)].list()
  for step in steps {
    before = at_playhead(tape)
    carry_out(edit tape, step)
    if tape.takes.size > changed.size { changed.push(before) }
  }

  for index, expected in changed {
    tape.jump(Mark { index, number: 0 })
    tape.back()
    expect at_playhead(tape) == expected and tape.takes.size == changed.size
  }
}

test "opening a groove begins a take in its loop, even if that very room is showing" {
  var tape = two_takes()
  for index in [2, 3] {
    tape.begin_take_in_groove(groove_in("Carousel"))
    expect tape.playhead == Mark { index, number: 0 }
    expect tape.loop_now() == Loop { start: 0, end: 28 }
  }

  for _ in 0..2 { tape.back() }
  expect tape.playhead == Mark { index: 1, number: 2 }
}
