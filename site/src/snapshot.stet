// What a tab keeps of the page, written as text.
import json { Json }
import ./checksum
import ./habits { Habits }
import ./outline { Entry, Outline }
import ./score { Tempo, Tuning }
import ./sketch { PackedRoom }
import ./tape { Mark }

// The name that it has in the tab's storage.
pub const key = "cat-on-the-vacuum/tape"

// `link` is the one that was in the address.
pub data Snapshot { outline: Outline, tuning: Tuning, tempo: Tempo, link: Text }

data Packed { takes: List<PackedTake>, playhead: Mark, tuning: Tuning, tempo: Tempo, link: Text }
data PackedTake is Json { room: PackedRoom, habits: Habits, origin: Mark, last: Size }

Packed is Json { is_saved = true }

pub fn write(snapshot: Snapshot) -> Text {
  Snapshot { outline, tuning, tempo, link } = snapshot
  takes = outline.takes.map(entry => pack(entry))
  checksum.seal(json.encode(Packed { takes, playhead: outline.playhead, tuning, tempo, link }))
}

// Returns none if the text is damaged.
pub fn read(text: Str) -> Snapshot? {
  body = try checksum.unseal(text)
  Packed { takes, playhead, tuning, tempo, link } = try json.try_decode<Packed>(body)
  var outline = Outline { takes: [], playhead }
  for packed in takes { outline.takes.push(try unpack(packed)) }
  Snapshot { outline, tuning, tempo, link }
}

fn pack(entry: Entry) -> PackedTake {
  Entry { room, habits, origin, last } = entry
  PackedTake { room: sketch.pack(room), habits, origin, last }
}

fn unpack(packed: PackedTake) -> Entry? {
  PackedTake { room, habits, origin, last } = packed
  Entry { room: try sketch.unpack(room), habits, origin, last }
}
