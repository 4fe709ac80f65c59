import ./habits { Cat, Habit, Rattle }
import ./presets
import ./take { recorded_for }

// The groove that a preset settles into.
pub fn groove_in(name: Str, tuning: Tuning = Tuning {}) -> Groove {
  preset = presets.all.first_where(other => other.name == name) else panic("there's such a room")
  recorded = recorded_for(preset.room, preset.habits, 2000)
  from_take(recorded, tuning) else panic("the room has a groove")
}

test "a groove is the lap that follows the room at the loop's start" {
  kitchen = groove_in("Midnight kitchen")
  expect kitchen.length() == 32 and kitchen.recording.notes_in_lap() == 21
  expect kitchen.room().position == 4 and kitchen.room().bin.size == 7
  expect kitchen.at(1).room.position == 5 and kitchen.at(33) == kitchen.at(1)
}

test "a take gives a groove just when it has one, and it's that take's lap" (
  room: Room,
  habits: Habits,
) {
  var start = room
  if start.is_in_plant() { start.floor[start.position] = :bare }
  recorded = recorded_for(start, habits, 100)
  made = from_take(recorded, Tuning {})
  expect (made is not none) == recorded.has_groove()
  if made is some(groove) { expect groove.recording.lap() == recorded.lap() }
}

test "there's no groove in a rut, in a room that isn't on its loop, or in half a lap" {
  kitchen = groove_in("Midnight kitchen")
  habits = kitchen.recording.habits
  expect from_room(kitchen.room(), habits, Tuning {}, 32) is not none
  expect from_room(kitchen.room(), habits, Tuning {}, 31) is none
  expect from_room(kitchen.room().without_notes(), habits, Tuning {}, 500) is none
  expect from_room(presets.kitchen.room, habits, Tuning {}, 500) is none
}

test "a groove is the same from whichever beat, but not in another sound or with other habits" {
  kitchen = groove_in("Midnight kitchen")
  habits = kitchen.recording.habits
  later = from_room(kitchen.at(each(0..32)).room, habits, Tuning {}, 32) else panic("it's a lap")
  expect kitchen.is_same_as(later) and later.is_same_as(kitchen)
  expect not later.is_same_as(groove_in("Midnight kitchen", tuning: Tuning { scale: :catnap }))
  expect not later.is_same_as(groove_in("Midnight kitchen", tuning: Tuning { instrument: :robot }))
  expect not groove_in("Carousel").is_same_as(groove_in("Threadbare"))
}

test "two grooves that sound alike differ, if a tile that's off their path does" {
  kitchen = groove_in("Midnight kitchen")
  var room = copy kitchen.room()
  room.floor[84] = :plant
  other = from_room(room, kitchen.recording.habits, Tuning {}, 32) else panic("it still goes round")
  expect not kitchen.is_same_as(other)
}

// The vacuum shuttles along the top row in 24 beats. While she's awake, the cat keeps putting one
// red note in its way.
fn shuttle_from(room: Room, wakes_at: Rattle) -> Groove {
  habits = Habits {
    notes: [Habit { swallows: true }, Habit {}, Habit {}, Habit {}, Habit {}, Habit {}],
    bounce: :back,
    cat: Cat { wakes_at, cue: :second_beat, side: :ahead },
  }

  from_take(recorded_for(room, habits, 100), Tuning {}) else panic("it plays a note")
}

test "two grooves differ, if they only meet at different points in the cat's bar" {
  one = shuttle_from(Room { position: 11, heading: :east, bin: [:red] }, 1)
  other = shuttle_from(one.at(1).room, 1)
  expect other.recording.beats.any(beat => beat.room == one.room())
  expect one.recording.notes_in_lap() == 10 and other.recording.notes_in_lap() == 12
  expect not one.is_same_as(other) and not other.is_same_as(one)
  expect one.is_same_as(shuttle_from(one.at(6).room, 1))
}

test "a groove in which she never paws is the same from any point in her bar" {
  var room = Room { position: 0, heading: :east }
  room.floor[5] = :note(:blue)
  one = shuttle_from(room, 8)
  expect one.is_same_as(shuttle_from(one.at(each(1, 2, 3)).room, 8))
}
