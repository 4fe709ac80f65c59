// What each beat sounds like.
import json { Json }
import ./beat { Beat }
import ./grid { Spot, column_of, columns }
import ./room { Color }

// Pitches are MIDI numbers, and red is the G above middle C.
const red_pitch = 67
const octave = 12
const pitch_names: List<Text> = ["C", "C♯", "D", "E♭", "E", "F", "F♯", "G", "A♭", "A", "B♭", "B"]

// A tempo is in beats a minute.
pub const slowest = 60
pub const fastest = 480
pub type Tempo = Int where slowest <= it <= fastest

// A scale gives each color's semitones above red.
pub table Scale | label: Str    | steps: [Int; 6] {
  sunbeam       | "Sunbeam"     | [0, 2, 4, 7, 9, 12]
  rainy_day     | "Rainy day"   | [0, 3, 5, 7, 10, 12]
  teahouse      | "Teahouse"    | [0, 2, 3, 7, 8, 12]
  catnap        | "Catnap"      | [0, 4, 7, 11, 14, 18]
  alley         | "Alley blues" | [0, 3, 5, 6, 7, 10]
}

pub table Instrument | label: Str {
  kalimba            | "Kalimba"
  music_box          | "Music box"
  piano              | "Electric piano"
  robot              | "Robot"
}

pub data Tuning { scale: Scale = :sunbeam, instrument: Instrument = :kalimba }

pub fn Tuning.label(self) -> Text { "{@scale.label}, {@instrument.label}" }

Scale is Json
Instrument is Json
Tuning is Json

pub type Voice = melody(Instrument) | gulp | plink | thump | brush | meow

// `pan` goes from -1 on the left to 1 on the right, and `delay` is a fraction of the beat.
pub data Sound { voice: Voice, pitch: Int = red_pitch, pan: F64 = 0.0, delay: F64 = 0.0 }

pub fn Sound.hertz(self) -> F64 { 440.0 * (F64(@pitch - 69) / F64(octave)).exp2() }

fn Scale.pitch_of(self, color: Color) -> Int { red_pitch + @steps[Int(color)] }
pub fn Scale.name_of(self, color: Color) -> Text { pitch_names[@pitch_of(color) % octave] }

pub fn Tuning.note(self, color: Color) -> Sound {
  Sound { voice: :melody(@instrument), pitch: @scale.pitch_of(color) }
}

// A swallowed note gets a bass note under it, and a tossed one rings as it lands, off the beat.
pub fn sounds_of(beat: Beat, tuning: Tuning) -> List<Sound> {
  // The melody is the note that the vacuum rolled onto, in the chosen scale and instrument.
  spec melody = result.filter(sound => sound.voice is :melody(_))
  claim if beat.move.note() is some(color) {
    melody.size == 1
      and melody[0].voice == :melody(tuning.instrument)
      and melody[0].pitch == red_pitch + tuning.scale.steps[Int(color)]
  } else {
    melody.is_empty()
  }

  pan = pan_at(beat.room.position)
  var sounds: List<Sound> = match beat.move {
    :stood => []
    :rolled => [Sound { voice: :brush, pan }]
    :bumped => [Sound { voice: :thump }]
    :played(color) => [Sound { ..tuning.note(color), pan }]
    :swallowed(color) => [
      Sound { ..tuning.note(color), pan },
      Sound { voice: :gulp, pitch: tuning.scale.pitch_of(color) - 2 * octave },
    ]
  }

  if beat.toss is some(toss) {
    pitch = tuning.scale.pitch_of(toss.color) + octave
    sounds.push(Sound { voice: :plink, pitch, pan: pan_at(toss.spot), delay: 0.5 })
  }

  sounds
}

// A sound at the wall still reaches both ears.
fn pan_at(spot: Spot) -> F64 { 1.5 * (F64(column_of(spot)) / F64(columns - 1) - 0.5) }
