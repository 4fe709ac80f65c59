// A groove that has been lifted off the tape: one lap from the loop's start, and its sound.
import ./beat { Beat, bars_are_alike, next_beat }
import ./habits { Habits }
import ./room { Room }
import ./score { Tuning }
import ./take { Loop, Take, a_loop_stands_alone, playback_follows_the_habits }

// No method changes a groove, and its copies share one recording.
pub type Groove { pub readonly recording: Frozen<Take>, pub readonly tuning: Tuning }
  // It's back at its first room after its last beat, and it isn't a rut.
  claim @recording.settled is some(found) and found.start == 0
  claim @recording.notes_in_lap() >= 1
  claim not @recording.beats[0].room.is_in_plant()

pub fn Groove.room(self) -> read Room { @recording.beats[0].room }

// How many beats a lap has.
pub fn Groove.length(self) -> Size {
  claim result >= 1 and @recording.settled == Loop { start: 0, end: result }

  @recording.last()
}

// Beats count from 1, and go on through any number of laps.
pub fn Groove.at(self, number: Size) -> read Beat { @recording.at(number) }

// From its room on, a groove is beat for beat what the vacuum and the cat would play.
pub proof fn a_groove_follows_its_habits(groove: Groove, number: Size) {
  require number > 0
  claim groove.at(0).room == groove.room()
  claim groove.at(number) == next_beat(groove.at(number - 1).room, groove.recording.habits, number)

  playback_follows_the_habits(groove.recording, number)
}

spec fn starts_groove(recorded: Take, room: Room, habits: Habits, length: Size) -> Bool {
  recorded.settled is some(found)
    and recorded.beats[found.start].room == room
    and recorded.habits == habits
    and found.length() == length
    and recorded.has_groove()
    and not room.is_in_plant()
}

// Returns none unless the room comes back within `limit` beats, having played a note.
pub fn from_room(room: Room, habits: Habits, tuning: Tuning, limit: Size) -> Groove? {
  claim if result is some(made) {
    made.room() == room and made.recording.habits == habits and made.tuning == tuning
  }

  // The room that any take's groove starts from gives that groove.
  claim every recorded: Take {
    if starts_groove(recorded, room, habits, limit) {
      result is some(made) and made.recording.lap() == recorded.lap()
    }
  }

  var recording = Take(room, habits)
  recording.record_up_to(limit)
  prove every recorded: Take {
    if starts_groove(recorded, room, habits, limit) {
      recording.settled?.start == 0 and recording.lap() == recorded.lap()
    }
  } by {
    a_loop_stands_alone(recorded, recording)
  }

  if recording.settled?.start != 0 or not recording.has_groove() or room.is_in_plant() {
    return none
  }

  Groove { recording: Frozen.of(recording), tuning }
}

// Returns none if the take hasn't settled, or has settled into a rut.
pub fn from_take(recorded: Take, tuning: Tuning) -> Groove? {
  require not recorded.beats[0].room.is_in_plant()
  claim (result is not none) == recorded.has_groove()
  claim if result is some(made) {
    recorded.settled is some(found)
      and made.room() == recorded.beats[found.start].room
      and made.recording.habits == recorded.habits
      and made.tuning == tuning
      and made.recording.lap() == recorded.lap()
  }

  found = try recorded.settled
  if not recorded.has_groove() { return none }
  from_room(recorded.beats[found.start].room, recorded.habits, tuning, found.length())
}

fn Groove.keeps_time(self) -> Bool { @recording.habits.cat.cue.bar > 1 }

fn Groove.rooms(self) -> Set<Room> {
  claim every room: Room { result.has(room) == @goes_through(room) }

  Set.of(@recording.beats.map(beat => beat.room))
}

spec fn Groove.goes_through(self, room: Room) -> Bool {
  any beat in @recording.beats { beat.room == room }
}

spec fn Groove.has_all_rooms_of(self, other: Groove) -> Bool {
  every beat in other.recording.beats { @goes_through(beat.room) }
}

// Unless the cat keeps time, a groove that goes through one of another's rooms goes through the
// later ones too.
proof fn keeps_in_step(one: Groove, other: Groove, from: Size, to: Size) {
  require one.recording.habits == other.recording.habits and not one.keeps_time()
  require from <= to < other.recording.beats.size
  require one.goes_through(other.recording.beats[from].room)
  claim one.goes_through(other.recording.beats[to].room)

  if to > from {
    keeps_in_step(one, other, from, to - 1)
    spec before = other.recording.beats[to - 1].room
    prove every at in 0..one.length() {
      if one.recording.beats[at].room == before {
        one.recording.beats[at + 1] == other.recording.beats[to]
      }
    } by {
      bars_are_alike(before, one.recording.habits, at + 1, to)
    }
  }
}

proof fn one_room_is_enough(one: Groove, other: Groove) {
  require one.recording.habits == other.recording.habits and not one.keeps_time()
  require one.goes_through(other.room())
  claim one.has_all_rooms_of(other) and other.goes_through(one.room())

  // All of the other's rooms come after its first.
  prove every at, beat in other.recording.beats { one.goes_through(beat.room) } by {
    keeps_in_step(one, other, 0, at)
  }

  // This one's first room is also its last, so it comes after the room that they share.
  prove every at, beat in one.recording.beats {
    if beat.room == other.room() { other.goes_through(one.room()) }
  } by {
    keeps_in_step(other, one, at, one.length())
  }
}

// Whether the two have the same habits and sound, and go through the same rooms from whichever
// beat.
pub fn Groove.is_same_as(self, other: Groove) -> Bool {
  claim result
    == (@recording.habits == other.recording.habits
      and @tuning == other.tuning
      and @has_all_rooms_of(other)
      and other.has_all_rooms_of(self))

  if @recording.habits != other.recording.habits or @tuning != other.tuning { return false }
  if not @recording.beats.any(beat => beat.room == other.room()) { return false }

  // A cat that keeps time may have come to that room at two points in her bar, and gone two ways.
  if @keeps_time() { return @rooms() == other.rooms() }

  // Otherwise one room in common is enough, since it decides all that follow.
  proof one_room_is_enough(self, other)

  // The other goes through this one's room too, so the same holds the other way round.
  proof one_room_is_enough(other, self)
  true
}
