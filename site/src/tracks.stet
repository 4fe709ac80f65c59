// Which notes go on each of a saved song's tracks. They're taken from the sounds that are heard.
import ./beat { Beat }
import ./score { Sound, Tuning, sounds_of }
import ./song { Part }

pub const ticks_a_quarter = 480

// A beat is an eighth note.
pub const ticks_a_beat = ticks_a_quarter / 2

// A note begins `delay` ticks into its beat, and ends with it.
pub table Track | label: Str | channel: Int | delay: Int {
  melody        | "Melody"   | 1            | 0
  bass          | "Bass"     | 2            | 0
  cat           | "Cat"      | 3            | 120
  drums         | "Drums"    | 10           | 0
}

const bass_drum = 36
const closed_hi_hat = 42

fn Track.pitch_of(self, sound: Sound) -> Int? {
  match (self, sound.voice) {
    (:melody, :melody(_)) | (:bass, :gulp) | (:cat, :plink) => sound.pitch
    (:drums, :thump) => bass_drum
    (:drums, :brush) => closed_hi_hat
    else => none
  }
}

// This says each track's rule from the beat itself, so that it shares no slip with the sounds.
spec fn wanted(track: Track, beat: Beat, tuning: Tuning) -> Int? {
  steps = tuning.scale.steps
  match (track, beat.move) {
    (:melody, :played(color)) | (:melody, :swallowed(color)) => 67 + steps[Int(color)]
    (:bass, :swallowed(color)) => 67 + steps[Int(color)] - 24
    (:cat, _) => if beat.toss is some(toss) { 67 + steps[Int(toss.color)] + 12 } else { none }
    (:drums, :bumped) => 36
    (:drums, :rolled) => 42
    else => none
  }
}

fn Track.pitch_in(self, beat: Beat, tuning: Tuning) -> Int? {
  claim result == wanted(self, beat, tuning)

  for sound in sounds_of(beat, tuning) {
    if @pitch_of(sound) is some(pitch) { return pitch }
  }

  none
}

// The track's note on each of the part's beats, or none where it rests.
pub fn Track.pitches(self, part: Part) -> List<Int?> {
  claim result.size == part.length()
  claim every at, pitch in result {
    pitch == wanted(self, part.kept.groove.at(at + 1), part.kept.groove.tuning)
  }

  groove = part.kept.groove
  one_lap = groove.recording.beats.map(beat => @pitch_in(beat, groove.tuning))
  List.filled_by(part.length(), at => one_lap[groove.recording.index_of(at + 1)])
}
