import ./beat { Toss }
import ./room { Room }

const by_left_wall = Room { position: 12, heading: :east }

expect Sound { voice: :gulp, pitch: 57 }.hertz() == 220.0
expect Color.all.map(color => Scale.rainy_day.name_of(color)).join(" ") == "G B♭ C D F G"

test "every scale rises from red to violet, as the cat's lowest and highest assume" (scale: Scale) {
  for at in 1..scale.steps.size { expect scale.steps[at - 1] < scale.steps[at] }
}

test "a swallow has a bass note, and a toss rings where it lands" {
  beat = Beat { room: by_left_wall, move: :swallowed(:green), toss: Toss { color: :red, spot: 23 } }
  expect sounds_of(beat, Tuning { instrument: :robot }) == [
    Sound { voice: :melody(:robot), pitch: 74, pan: -0.75 },
    Sound { voice: :gulp, pitch: 50 },
    Sound { voice: :plink, pitch: 79, pan: 0.75, delay: 0.5 },
  ]
}

test "a beat without a note has only percussion" {
  expect sounds_of(Beat { room: by_left_wall, move: :bumped }, Tuning {})
    == [Sound { voice: :thump }]
  expect sounds_of(Beat { room: by_left_wall, move: :rolled }, Tuning {})
    == [Sound { voice: :brush, pan: -0.75 }]
}
