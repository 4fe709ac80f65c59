import ./habits { Cat, Cue, Habit }
import ./presets { kitchen }

// The vacuum shuttles along the top row: 11 tiles, a bump, 11 tiles back and another bump.
pub const corner = Room { position: 0, heading: :east }
pub const shuttle = Habits { bounce: :back }

// A take that has been recorded for this many beats, or until it settled.
pub fn recorded_for(room: Room, habits: Habits, count: Int) -> Take {
  var recorded = Take(room, habits)
  recorded.record_up_to(count)
  recorded
}

test "a loop is found on the beat that closes it, and not when only the position repeats" {
  expect recorded_for(corner, shuttle, 23).at(23).room.position == 0
  expect recorded_for(corner, shuttle, 23).settled is none
  expect recorded_for(corner, shuttle, each(24, 500)).settled == Loop { start: 0, end: 24 }
}

test "a lap that swallows a note isn't a loop" {
  var room = corner, habits = shuttle
  room.floor[5] = :note(:red)
  room.floor[7] = :note(:blue)
  habits.notes[0] = Habit { swallows: true }
  expect recorded_for(room, habits, 28).settled is none
  expect recorded_for(room, habits, 29).settled == Loop { start: 5, end: 29 }
  expect recorded_for(room, habits, 29).notes_in_lap() == 2
}

test "a lap that only reorders the bin isn't a loop" {
  // After each bump the oldest note lands ahead and is swallowed again, so a lap turns the bin by
  // two places. It takes three laps to bring three notes back into order.
  habits = Habits {
    ..shuttle,
    notes: [Habit { swallows: true }; 6],
    cat: Cat { wakes_at: 1, cue: :bump, side: :ahead },
  }

  recorded =
    recorded_for(Room { position: 3, heading: :east, bin: [:red, :green, :blue] }, habits, 100)
  expect recorded.at(24).room == Room { position: 3, heading: :east, bin: [:blue, :red, :green] }
  expect recorded.settled == Loop { start: 0, end: 72 }
}

test "playback matches a vacuum that never looks for loops" (start: Room, habits: Habits) {
  recorded = recorded_for(start, habits, 300)
  var room = start
  for number in 1..=300 {
    beat = next_beat(room, habits, number)
    expect recorded.at(number) == beat
    room = beat.room
  }
}

fn with_cue(take habits: Habits, cue: Cue) -> Habits {
  habits.cat.cue = cue
  habits
}

test "a room that comes back at another point in the cat's bar isn't a loop" {
  recorded = recorded_for(kitchen.room, with_cue(kitchen.habits, :third_beat), 2000)
  expect recorded.at(182).room == recorded.at(214).room
  expect recorded.at(183).room != recorded.at(215).room

  // The tune has settled by beat 275, and the loop starts with the next bar.
  expect recorded.at(275).room == recorded.at(371).room
  expect recorded.settled == Loop { start: 276, end: 372 } and recorded.notes_in_lap() == 37
}

test "a lap is whole bars, even if the cat never paws" {
  // With a plant in the far corner, the shuttle takes 22 beats.
  var room = corner
  room.floor[11] = :plant
  (cue, end) = each((Cue.any_beat, 22), (:second_beat, 22), (:third_beat, 66), (:fourth_beat, 44))
  expect recorded_for(room, with_cue(shuttle, cue), 100).settled == Loop { start: 0, end }
}

test "every room plays back truly with every cue, for three laps of its loop" {
  preset = presets.all[each(0..presets.all.size)]
  habits = with_cue(preset.habits, Cue.all[each(0..Cue.all.size)])
  recorded = recorded_for(preset.room, habits, 1000)
  var room = copy preset.room
  for number in 1..=recorded.last() + 2 * recorded.lap().size {
    beat = next_beat(room, habits, number)
    expect recorded.at(number) == beat
    room = beat.room
  }
}
