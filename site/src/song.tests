import ./beat { next_beat }
import ./groove { from_take, groove_in }
import ./presets { kitchen }
import ./take { recorded_for }

const supper = Kept { id: "a", order: 1, name: "Supper", groove: groove_in("Midnight kitchen") }

const waltz = Kept {
  id: "b",
  order: 2,
  name: "Waltz",
  groove: groove_in("Carousel", tuning: Tuning { scale: :rainy_day, instrument: :robot }),
}

// Each plan says whether the part is Supper or Waltz, and gives its laps.
pub type Plans = List<(Bool, Laps)> where it.size <= 4

// A part's id is its index.
pub fn song_of(plans: [(Bool, Laps)]) -> Song {
  var song = Song {}
  for index, (is_supper, laps) in plans {
    _ = song.add("{index}", if is_supper { supper } else { waltz })
    song.set_laps("{index}", laps)
  }

  song
}

// Drives the vacuum round each part until its room has come back often enough, at the end of a bar.
pub fn played_by_hand(song: Song) -> List<(Beat, Tuning)> {
  var played = List<(Beat, Tuning)>()
  for part in song.parts {
    groove = part.kept.groove
    var room = copy groove.room(), laps = 0, number = 0
    while laps < part.laps {
      number += 1
      beat = next_beat(room, groove.recording.habits, number)
      room = beat.room
      played.push((beat, groove.tuning))
      if room == groove.room() and number % groove.recording.habits.cat.bar() == 0 { laps += 1 }
    }
  }

  played
}

test "a song is what the vacuum and the cat would play in its grooves" (plans: Plans) {
  song = song_of(plans)
  played = played_by_hand(song)
  expect song.length() == played.size
  for at, (beat, tuning) in played {
    expect song.beat_at(at) == beat and song.tuning_at(at) == tuning
  }
}

test "a cat that keeps time counts from the start of her part, wherever that is in the song" {
  var habits = copy kitchen.habits
  habits.cat.cue = :third_beat
  recorded = recorded_for(kitchen.room, habits, 2000)
  groove = from_take(recorded, Tuning {}) else panic("it has a groove")

  // The part before hers has 32 beats, which isn't whole bars.
  var song = song_of([(true, 1)])
  _ = song.add("timed", Kept { ..supper, groove })
  song.set_laps("timed", 2)
  played = played_by_hand(song)
  expect song.length() == 32 + 2 * 96 and played.size == song.length()
  for at, (beat, _) in played { expect song.beat_at(at) == beat }
  for number in 1..=2 * 96 {
    expect song.beat_at(31 + number) == recorded.at(276 + number)
  }
}

test "a beat's part, lap and beat change just where they should" {
  song = song_of([(true, 2), (false, 3)])
  for (at, index, lap, beat) in [
    (0, 0, 1, 1), (31, 0, 1, 32), (32, 0, 2, 1), (64, 1, 1, 1), (147, 1, 3, 28),
  ] {
    found = song.locate(at)
    expect found.index == index and song.parts[index].lap_and_beat(found.number) == (lap, beat)
  }
}

test "a song's time is to the nearest second" {
  song = song_of([(true, 2), (false, 3)])
  expect song.seconds(240) == 37 and song.seconds(120) == 74
  expect song.seconds(100) == 89 and song.seconds(140) == 63 and song.seconds(480) == 19
  expect Song {}.seconds(60) == 0
}

test "a song takes 32 parts, and no more" {
  var song = Song {}
  for number in 1..=33 { expect song.add("{number}", supper) == (number <= 32) }
  expect song.length() == 32 * 32 and song.parts_with("a") == 32 and song.parts_with("b") == 0
  song.remove("7")
  expect song.parts.size == 31 and song.parts[6].id == "8" and not song.is_full()
}
