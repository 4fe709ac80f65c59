// Each voice is a few oscillators that start together and fade at their own rates.
import ./score { Instrument, Voice }

pub type Wave = sine | triangle | square

// `ratio` multiplies the sound's frequency, and `bend` multiplies it again by the time that it has
// faded. Times are in seconds.
pub data Partial {
  ratio: F64 = 1.0,
  level: F64,
  fade: F64,
  attack: F64 = 0.004,
  bend: F64 = 1.0,
  wave: Wave = :sine,
}

pub fn partials_of(voice: Voice) -> List<Partial> {
  match voice {
    :melody(instrument) => melody_partials(instrument)
    :gulp => [Partial { level: 0.26, fade: 0.55, attack: 0.012, wave: :triangle }]
    :plink => [Partial { level: 0.09, fade: 0.45 }, Partial { ratio: 3.0, level: 0.02, fade: 0.1 }]
    :thump => [
      Partial { ratio: 0.4, level: 0.55, fade: 0.3, bend: 0.2 },
      Partial { ratio: 1.3, level: 0.12, fade: 0.05, bend: 0.5, wave: :triangle },
    ]
    // High tones that are out of tune with each other make a hiss, as in a drum machine's hi-hat.
    :brush => [13.7, 17.3, 21.1, 26.9].map(ratio => Partial {
      ratio,
      level: 0.006,
      fade: 0.05,
      wave: :square,
    })
    // The higher harmonics die away first, which closes the vowel from "ee" to "ow".
    :meow => [
      Partial { ratio: 2.0, level: 0.16, attack: 0.3, fade: 1.0, bend: 0.7, wave: :triangle },
      Partial { ratio: 4.0, level: 0.1, attack: 0.18, fade: 1.0, bend: 0.7 },
      Partial { ratio: 8.0, level: 0.04, attack: 0.05, fade: 1.0, bend: 0.7 },
    ]
  }
}

fn melody_partials(instrument: Instrument) -> List<Partial> {
  match instrument {
    :kalimba => [
      Partial { level: 0.34, fade: 1.3 },
      Partial { ratio: 2.0, level: 0.05, fade: 0.4 },
      Partial { ratio: 5.9, level: 0.06, fade: 0.08 },
    ]
    :music_box => [
      Partial { ratio: 2.0, level: 0.22, fade: 2.0 },
      Partial { ratio: 4.01, level: 0.05, fade: 0.9 },
      Partial { ratio: 12.5, level: 0.025, fade: 0.15 },
    ]
    :piano => [
      Partial { ratio: 0.5, level: 0.22, fade: 1.8, wave: :triangle },
      Partial { ratio: 1.003, level: 0.18, fade: 1.4 },
      Partial { ratio: 7.0, level: 0.02, fade: 0.25 },
    ]
    :robot => [
      Partial { level: 0.1, fade: 0.5, wave: :square },
      Partial { ratio: 1.006, level: 0.14, fade: 0.7, wave: :triangle },
    ]
  }
}
