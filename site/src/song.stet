// A song is kept grooves end to end, each for some laps. Its beats count from 0.
import ./beat { Beat }
import ./score { Tempo, Tuning }
import ./songbook { Kept }

pub const most_parts = 32
pub const most_laps = 16

pub type Laps = Int where 1 <= it <= most_laps

// A groove may be in several parts, so each has an id of its own.
pub data Part { key id: Text, kept: Kept, laps: Laps = 1 }

pub type Parts = List<Part> where it.size <= most_parts

pub data Song { parts: Parts = [] }

pub type Way = up | down

// Beat `number` of the part at `index`. It counts from 1, on through all of the part's laps.
pub data PartBeat { index: Size, number: Size }

pub fn Part.length(self) -> Int { @laps * @kept.groove.length() }

// The lap that a part's beat is in, and which of that lap's beats it is. Both count from 1.
pub fn Part.lap_and_beat(self, number: Size) -> (Int, Int) {
  require 1 <= number <= @length()
  claim 1 <= result.0 <= @laps and 1 <= result.1 <= @kept.groove.length()
  claim (result.0 - 1) * @kept.groove.length() + result.1 == number

  lap_length = @kept.groove.length()
  ((number - 1) / lap_length + 1, (number - 1) % lap_length + 1)
}

pub fn Song.is_full(self) -> Bool { @parts.size == most_parts }

// Returns false if the song is full.
pub fn Song.add(edit self, id: Str, kept: Kept) -> Bool {
  claim result == (old @parts.size < 32)
  claim if result { @parts == old @parts + [Part { id, kept, laps: 1 }] } else { self == old self }

  if @is_full() { return false }
  @parts.push(Part { id, kept })
  true
}

pub fn Song.remove(edit self, id: Str) {
  claim @parts == (old @parts).filter(part => part.id != id)

  @parts.retain(part => part.id != id)
}

// Swaps a part with the one above or below it, if there is one.
pub fn Song.move(edit self, id: Str, way: Way) {
  claim is_permutation(@parts, old @parts)

  from = @parts.find_where(part => part.id == id) else return
  to = if way == :up { from - 1 } else { from + 1 }
  if 0 <= to < @parts.size { @parts.swap(from, to) }
}

pub fn Song.set_laps(edit self, id: Str, laps: Laps) {
  claim @parts.size == old @parts.size and every index, part in old @parts {
    @parts[index] == if part.id == id { Part { ..part, laps } } else { part }
  }

  for edit part in @parts {
    if part.id == id { part.laps = laps }
  }
}

pub fn Song.parts_with(self, groove_id: Str) -> Size {
  @parts.count(part => part.kept.id == groove_id)
}

spec fn Song.beats_before(self, index: Int) -> Int {
  @parts[..index].sum(part => part.laps * part.kept.groove.length())
}

// How many beats come before the part at `index`.
pub fn Song.start_of(self, index: Size) -> Int {
  require index <= @parts.size
  claim result == @beats_before(index)

  @parts[..index].sum(part => part.length())
}

pub fn Song.length(self) -> Int {
  claim result == @parts.sum(part => part.laps * part.kept.groove.length())

  @start_of(@parts.size)
}

pub fn Song.seconds(self, tempo: Tempo) -> Int {
  // It's within half a second of the truth.
  claim 2 * (result * tempo - 60 * @beats_before(@parts.size)).abs() <= tempo

  (120 * @length() + tempo) / (2 * tempo)
}

// Whether this is the song's beat `at`, when its parts are laid end to end with no gap.
spec fn Song.has_at(self, at: Int, part_beat: PartBeat) -> Bool {
  PartBeat { index, number } = part_beat
  index < @parts.size
    and 1 <= number <= @parts[index].laps * @parts[index].kept.groove.length()
    and @beats_before(index) + number - 1 == at
}

pub fn Song.locate(self, at: Int) -> PartBeat {
  require 0 <= at < @length()
  claim every part_beat: PartBeat { @has_at(at, part_beat) == (part_beat == result) }

  var index: Size = 0, rest = at
  while rest >= @parts[index].length() {
    rest -= @parts[index].length()
    index += 1
  }

  PartBeat { index, number: rest + 1 }
}

pub fn Song.beat_at(self, at: Int) -> read Beat {
  require 0 <= at < @length()
  claim every part_beat: PartBeat {
    if @has_at(at, part_beat) {
      result == @parts[part_beat.index].kept.groove.at(part_beat.number)
    }
  }

  found = @locate(at)
  @parts[found.index].kept.groove.at(found.number)
}

pub fn Song.tuning_at(self, at: Int) -> Tuning {
  require 0 <= at < @length()
  claim every part_beat: PartBeat {
    if @has_at(at, part_beat) { result == @parts[part_beat.index].kept.groove.tuning }
  }

  @parts[@locate(at).index].kept.groove.tuning
}
