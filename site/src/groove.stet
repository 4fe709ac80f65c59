// A groove that has been lifted off the tape: one lap from the loop's start, and its sound.
import ./beat { Beat }
import ./habits { Habits }
import ./room { Room }
import ./score { Tuning }
import ./take { Loop, Take }

// No method changes a groove, and its copies share one recording.
pub type Groove { pub readonly recording: Frozen<Take>, pub readonly tuning: Tuning }
  // It's back at its first room after its last beat, and it isn't a rut.
  claim @recording.settled is some(found) and found.start == 0
  claim @recording.notes_in_lap() >= 1
  claim not @recording.beats[0].room.is_in_plant()

pub fn Groove.room(self) -> read Room { @recording.beats[0].room }

// How many beats a lap has.
pub fn Groove.length(self) -> Size {
  claim result >= 1 and @recording.settled == Loop { start: 0, end: result }

  @recording.last()
}

// Beats count from 1, and go on through any number of laps.
pub fn Groove.at(self, number: Size) -> read Beat { @recording.at(number) }

// Returns none unless the room comes back within `limit` beats, having played a note.
pub fn from_room(room: Room, habits: Habits, tuning: Tuning, limit: Size) -> Groove? {
  claim if result is some(made) {
    made.room() == room and made.recording.habits == habits and made.tuning == tuning
  }

  var recording = Take(room, habits)
  recording.record_up_to(limit)
  if recording.settled?.start != 0 or not recording.has_groove() or room.is_in_plant() {
    return none
  }

  Groove { recording: Frozen.of(recording), tuning }
}

// Returns none if the take hasn't settled, or has settled into a rut.
pub fn from_take(recorded: Take, tuning: Tuning) -> Groove? {
  require not recorded.beats[0].room.is_in_plant()
  claim (result is not none) == recorded.has_groove()
  claim if result is some(made) {
    recorded.settled is some(found)
      and made.room() == recorded.beats[found.start].room
      and made.recording.habits == recorded.habits
      and made.tuning == tuning
      and made.recording.lap() == recorded.lap()
  }

  found = try recorded.settled
  from_room(recorded.beats[found.start].room, recorded.habits, tuning, found.length())
}

spec fn Groove.has_all_rooms_of(self, other: Groove) -> Bool {
  every theirs in other.recording.beats {
    any ours in @recording.beats { ours.room == theirs.room }
  }
}

// Whether the two have the same habits and sound, and go through the same rooms from whichever
// beat. One room in common is enough, since it decides all that follow.
pub fn Groove.is_same_as(self, other: Groove) -> Bool {
  claim result
    == (@recording.habits == other.recording.habits
      and @tuning == other.tuning
      and @has_all_rooms_of(other)
      and other.has_all_rooms_of(self))

  @recording.habits == other.recording.habits
    and @tuning == other.tuning
    and @recording.beats.any(beat => beat.room == other.room())
}
