// Random floors and habits.
import random { Rng }
import ./grid { Heading, Turn, tile_count }
import ./habits { Cat, Cue, Habit, Habits, Pick, Side, color_count, longest_reach }
import ./room { Color, Room }
import ./take { Take }

const notes_of_each_color = 6

// A surprise is the liveliest of this many random setups, each of which is played for a while.
const auditions = 24
const audition_beats = 400

// Takes away every note, in the bin too, and scatters a new collection among the plants.
pub fn scattered(before: Room, edit rng: Rng) -> Room {
  claim result.bin.is_empty()
    and result.position == before.position
    and result.heading == before.heading
  claim every spot in 0..tile_count {
    (result.floor[spot] == :plant) == (before.floor[spot] == :plant)
  }

  var room = before.without_notes()
  var free = List<Int>()
  for spot, tile in room.floor {
    if tile == :bare and spot != room.position { free.push(spot) }
  }

  for index, spot in rng.sample(free, notes_of_each_color * color_count) {
    room.floor[spot] = :note(Color.all[index % color_count])
  }

  room
}

pub fn surprise(edit rng: Rng) -> (Room, Habits) {
  claim not result.0.is_in_plant()

  var setups = List<(Room, Habits)>()
  for _ in 0..auditions {
    setups.push((random_room(edit rng), random_habits(edit rng)))
  }

  setups.max_by(((room, habits)) => liveliness(room, habits)) else panic("there are auditions")
}

// Many habits soon fall silent or leave the floor alone, so this asks for both notes and tosses.
// Only the beats before a loop closes count, which favors a tune that takes time to settle.
fn liveliness(room: Room, habits: Habits) -> Int {
  var audition = Take(room, habits)
  audition.record_up_to(audition_beats)
  audition.beats.count(beat => beat.move.note() is not none)
    * audition.beats.count(beat => beat.toss is not none)
}

fn random_room(edit rng: Rng) -> Room {
  [position, plant, other_plant] =
    rng.sample(List.filled_by(tile_count, spot => spot), 3) else panic("the floor has three tiles")
  var room = Room { position, heading: one_of(Heading.all, edit rng) }
  room.floor[plant] = :plant
  room.floor[other_plant] = :plant
  scattered(room, edit rng)
}

fn random_habits(edit rng: Rng) -> Habits {
  cat = Cat {
    wakes_at: rng.between(1, 5),
    cue: one_of(Cue.all, edit rng),
    pick: one_of(Pick.all, edit rng),
    side: one_of(Side.all, edit rng),
    reach: u8(rng.between(1, longest_reach)),
  }

  var habits = Habits { cat, bounce: one_of(Turn.all.filter(turn => turn != :straight), edit rng) }
  for edit habit in habits.notes {
    // Going straight on is favored, so that the vacuum gets about the room.
    turn = if rng.chance(0.3) { Turn.straight } else { one_of(Turn.all, edit rng) }
    habit = Habit { turn, swallows: rng.chance(0.55) }
  }

  habits
}

fn one_of<T: Copy>(choices: [T], edit rng: Rng) -> T {
  rng.choice(choices) else panic("there's something to choose from")
}
