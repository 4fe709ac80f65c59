// A setup written as text that fits in an address.
import codec
import json { Json }
import ./grid { Heading, Spot }
import ./habits { Habits }
import ./room { Bin, Room }
import ./score { Tempo, Tuning }
import ./sketch

// All that it takes to hear the same music again.
pub data Setup { room: Room, habits: Habits, tuning: Tuning, tempo: Tempo }

// The floor goes as a sketch, which is a tenth the size of its JSON.
data Packed is Json {
  floor: Text,
  bin: Bin,
  position: Spot,
  heading: Heading,
  habits: Habits,
  tuning: Tuning,
  tempo: Tempo,
}

pub fn write(setup: Setup) -> Text {
  Setup { room, habits, tuning, tempo } = setup
  Room { position, heading, bin, floor } = room
  packed = Packed { floor: sketch.write(floor), bin, position, heading, habits, tuning, tempo }
  codec.base64_url(json.encode(packed))
}

// Returns none for a link that's damaged, or that holds a room which the page could never make.
pub fn read(code: Str) -> Setup? {
  claim if result is some(setup) { not setup.room.is_in_plant() }

  text = try (try codec.from_base64(code)).utf8()
  packed = try json.try_decode<Packed>(text)

  // The decoder skips a name that's damaged, and gives its field a default.
  if json.encode(packed) != text { return none }
  Packed { floor, bin, position, heading, habits, tuning, tempo } = packed
  room = Room { position, heading, bin, floor: try sketch.read(floor) }
  if room.floor[position] == :plant { none } else { Setup { room, habits, tuning, tempo } }
}
