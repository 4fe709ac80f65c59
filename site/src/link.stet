// A setup written as text that fits in an address.
import codec
import json { Json }
import ./habits { Habits }
import ./room { Room }
import ./score { Tempo, Tuning }
import ./sketch { PackedRoom }
import ./take { Take }

// All that it takes to hear the same music again.
pub data Setup { room: Room, habits: Habits, tuning: Tuning, tempo: Tempo }

pub fn Setup.is_start_of(self, recorded: Take) -> Bool {
  recorded.beats[0].room == @room and recorded.habits == @habits
}

data Packed is Json { room: PackedRoom, habits: Habits, tuning: Tuning, tempo: Tempo }

pub fn write(setup: Setup) -> Text {
  Setup { room, habits, tuning, tempo } = setup
  codec.base64_url(json.encode(Packed { room: sketch.pack(room), habits, tuning, tempo }))
}

// Returns none for a link that's damaged, or that holds a room which the page could never make.
pub fn read(code: Str) -> Setup? {
  claim if result is some(setup) { not setup.room.is_in_plant() }

  text = try (try codec.from_base64(code)).utf8()
  packed = try json.try_decode<Packed>(text)

  // The decoder skips a name that's damaged, and gives its field a default.
  if json.encode(packed) != text { return none }
  room = try sketch.unpack(packed.room)
  if room.is_in_plant() { return none }
  Setup { room, habits: packed.habits, tuning: packed.tuning, tempo: packed.tempo }
}
