// What the browser stores of the songbook and the song, written as text.
import json { Json }
import ./checksum
import ./groove
import ./habits { Habits }
import ./score { Tuning }
import ./sketch { PackedRoom }
import ./song { Laps, Part, Parts, Song }
import ./songbook { Kept }

// The lap follows from the room and the habits, so only its length is stored.
data PackedGroove {
  order: Int,
  name: Text,
  room: PackedRoom,
  habits: Habits,
  tuning: Tuning,
  length: Size,
}

PackedGroove is Json { is_saved = true }

data PackedPart is Json { id: Text, groove_id: Text, laps: Laps }
data PackedSong { parts: List<PackedPart> }

PackedSong is Json { is_saved = true }

// The id is left out, since it's in the key.
pub fn write_groove(kept: Kept) -> Text {
  packed = PackedGroove {
    order: kept.order,
    name: kept.name,
    room: sketch.pack(kept.groove.room()),
    habits: kept.groove.recording.habits,
    tuning: kept.groove.tuning,
    length: kept.groove.length(),
  }

  checksum.seal(json.encode(packed))
}

// Returns none if the text is damaged.
pub fn read_groove(id: Str, text: Str) -> Kept? {
  PackedGroove { order, name, room, habits, tuning, length } =
    try json.try_decode<PackedGroove>(try checksum.unseal(text))
  Kept {
    id,
    order,
    name,
    groove: try groove.from_room(try sketch.unpack(room), habits, tuning, length),
  }
}

pub fn write_song(song: Song) -> Text {
  parts =
    song.parts.map(part => PackedPart { id: part.id, groove_id: part.kept.id, laps: part.laps })
  checksum.seal(json.encode(PackedSong { parts }))
}

// Leaves out the parts whose grooves aren't in the book. Returns none if the text is damaged.
pub fn read_song(text: Str, book: [Kept]) -> Song? {
  packed = try json.try_decode<PackedSong>(try checksum.unseal(text))
  var parts = List<Part>()
  for PackedPart { id, groove_id, laps } in packed.parts {
    kept = book.first_where(other => other.id == groove_id) else continue
    parts.push(Part { id, kept, laps })
  }

  Song { parts: try Parts.of(parts) }
}
