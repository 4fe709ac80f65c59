// A groove that has been lifted off the tape: one lap from the loop's start, and its sound.
import ./beat { Beat, bars_are_alike, next_beat }
import ./habits { Habits }
import ./room { Room }
import ./score { Tuning }
import ./take { Loop, Take, a_loop_stands_alone, playback_follows_the_habits }

// No method changes a groove, and its copies share one recording.
pub type Groove { pub readonly recording: Frozen<Take>, pub readonly tuning: Tuning }
  // It's back at its first room after its last beat, and it isn't a rut.
  claim @recording.settled is some(found) and found.start == 0
  claim @recording.notes_in_lap() >= 1
  claim not @recording.beats[0].room.is_in_plant()

pub fn Groove.room(self) -> read Room { @recording.beats[0].room }

// How many beats a lap has.
pub fn Groove.length(self) -> Size {
  claim result >= 1 and @recording.settled == Loop { start: 0, end: result }

  @recording.last()
}

// Beats count from 1, and go on through any number of laps.
pub fn Groove.at(self, number: Size) -> read Beat { @recording.at(number) }

// From its room on, a groove is beat for beat what the vacuum and the cat would play.
pub proof fn a_groove_follows_its_habits(groove: Groove, number: Size) {
  require number > 0
  claim groove.at(0).room == groove.room()
  claim groove.at(number) == next_beat(groove.at(number - 1).room, groove.recording.habits, number)

  playback_follows_the_habits(groove.recording, number)
}

spec fn starts_groove(recorded: Take, room: Room, habits: Habits, length: Size) -> Bool {
  recorded.settled is some(found)
    and recorded.beats[found.start].room == room
    and recorded.habits == habits
    and found.length() == length
    and recorded.has_groove()
    and not room.is_in_plant()
}

// Returns none unless the room comes back within `limit` beats, having played a note.
pub fn from_room(room: Room, habits: Habits, tuning: Tuning, limit: Size) -> Groove? {
  claim if result is some(made) {
    made.room() == room and made.recording.habits == habits and made.tuning == tuning
  }

  // The room that any take's groove starts from gives that groove.
  claim every recorded: Take {
    if starts_groove(recorded, room, habits, limit) {
      result is some(made) and made.recording.lap() == recorded.lap()
    }
  }

  var recording = Take(room, habits)
  recording.record_up_to(limit)
  prove every recorded: Take {
    if starts_groove(recorded, room, habits, limit) {
      recording.settled?.start == 0 and recording.lap() == recorded.lap()
    }
  } by {
    a_loop_stands_alone(recorded, recording)
  }

  if recording.settled?.start != 0 or not recording.has_groove() or room.is_in_plant() {
    return none
  }

  Groove { recording: Frozen.of(recording), tuning }
}

// Returns none if the take hasn't settled, or has settled into a rut.
pub fn from_take(recorded: Take, tuning: Tuning) -> Groove? {
  require not recorded.beats[0].room.is_in_plant()
  claim (result is not none) == recorded.has_groove()
  claim if result is some(made) {
    recorded.settled is some(found)
      and made.room() == recorded.beats[found.start].room
      and made.recording.habits == recorded.habits
      and made.tuning == tuning
      and made.recording.lap() == recorded.lap()
  }

  found = try recorded.settled
  if not recorded.has_groove() { return none }
  from_room(recorded.beats[found.start].room, recorded.habits, tuning, found.length())
}

fn Groove.rooms(self) -> Set<Room> {
  claim every room: Room { result.has(room) == @goes_through(room) }

  Set.of(@recording.beats.map(beat => beat.room))
}

spec fn Groove.goes_through(self, room: Room) -> Bool {
  any beat in @recording.beats { beat.room == room }
}

spec fn Groove.has_all_rooms_of(self, other: Groove) -> Bool {
  every beat in other.recording.beats { @goes_through(beat.room) }
}

// Whether this groove is in the other's first room after beat `start`, which ends a bar.
spec fn Groove.meets(self, other: Groove, start: Int) -> Bool {
  0 <= start < @recording.beats.size
    and @recording.beats[start].room == other.room()
    and @recording.habits == other.recording.habits
    and @recording.habits.cat.ends_bar(start)
}

// From there on, the two go through the same rooms, beat for beat.
proof fn go_on_together(one: Groove, other: Groove, start: Size, count: Size) {
  require one.meets(other, start) and count <= max(one.length(), other.length())
  claim one.at(start + count).room == other.at(count).room

  if count > 0 {
    go_on_together(one, other, start, count - 1)
    a_groove_follows_its_habits(one, start + count)
    a_groove_follows_its_habits(other, count)
    bars_are_alike(other.at(count - 1).room, one.recording.habits, start + count, count)
  }
}

// So each has all of the other's rooms, which is what the shortcut in `is_same_as` relies on.
proof fn one_meeting_is_enough(one: Groove, other: Groove, start: Size) {
  require one.meets(other, start)
  claim one.has_all_rooms_of(other) and other.has_all_rooms_of(one)

  prove every at, beat in other.recording.beats { one.goes_through(beat.room) } by {
    go_on_together(one, other, start, at)
  }

  // This one's rooms from before they met come round again on its next lap.
  prove every at, beat in one.recording.beats { other.goes_through(beat.room) } by {
    go_on_together(
      one,
      other,
      start,
      if at >= start { at - start } else { one.length() + at - start },
    )
  }
}

// Whether the two have the same habits and sound, and go through the same rooms from whichever
// beat.
pub fn Groove.is_same_as(self, other: Groove) -> Bool {
  claim result
    == (@recording.habits == other.recording.habits
      and @tuning == other.tuning
      and @has_all_rooms_of(other)
      and other.has_all_rooms_of(self))

  if @recording.habits != other.recording.habits or @tuning != other.tuning { return false }

  // Comparing `rooms` would be right by itself. This loop is only for speed, since Keep asks about
  // each kept groove, and it takes far longer to gather a lap's rooms than to look for one of them.
  var has_its_room = false
  for at, beat in @recording.beats {
    if beat.room != other.room() { continue }
    if @recording.habits.cat.ends_bar(at) {
      proof one_meeting_is_enough(self, other, at)
      return true
    }

    // Partway through a bar, the cat may go another way from the same room.
    has_its_room = true
  }

  has_its_room and @rooms() == other.rooms()
}
