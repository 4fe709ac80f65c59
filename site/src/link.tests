import ./presets { kitchen }
import ./room { Color }

test "a link gives back its setup, unless the vacuum is inside a plant" (setup: Setup) {
  is_possible = setup.room.floor[setup.room.position] != :plant
  expect read(write(setup)) == if is_possible { some(setup) } else { none }
}

test "a link that's been tampered with is refused" {
  room = Room { position: 5, heading: :east, bin: List.filled(8, Color.red) }
  code = write(Setup { room, habits: Habits {}, tuning: Tuning {}, tempo: 240 })
  text = (codec.from_base64(code) else panic("it was just written")).utf8_lossy()
  (good, bad) = each(
    (`"position":5`, `"position":96`),
    (`"bin":[`, `"bin":["red",`),
    (`"floor":".`, `"floor":"rb`),
    (`"wakes_at":3`, `"wakes_at":0`),
    (`"bounce":"hard_right"`, `"bounce":"straight"`),
    (`"tempo":240`, `"tempo":0`),
  )
  expect read(codec.base64_url(text.replace(good, bad))) is none
  expect read(code.first_bytes(200)) is none
}

test "a link with a damaged name is refused, and not read as the default" {
  setup = Setup { room: kitchen.room, habits: kitchen.habits, tuning: Tuning {}, tempo: 240 }
  text = (codec.from_base64(write(setup)) else panic("it was just written")).utf8_lossy()
  expect read(codec.base64_url(text.replace(`"cat"`, `"cbt"`))) is none
}

// Links that people have shared look like this inside, and have to go on opening.
const sample = `{"floor":"b.....v..gP......o......rovbvvg.b..bg.r..yr.....v.by.ooo.ry.`
  + `...o.....g.g....r...y..grP.by.y..v..","bin":["blue","red"],"position":49,"heading":"east",`
  + `"habits":{"notes":[{"turn":"left","swallows":false},{"turn":"straight","swallows":true},`
  + `{"turn":"straight","swallows":true},{"turn":"straight","swallows":true},`
  + `{"turn":"straight","swallows":true},{"turn":"straight","swallows":false}],`
  + `"bounce":"hard_right","cat":{"wakes_at":3,"cue":"any_beat","pick":"highest","side":"ahead",`
  + `"reach":3}},"tuning":{"scale":"catnap","instrument":"robot"},"tempo":120}`

expect read(codec.base64_url(sample)) == Setup {
  room: Room { ..kitchen.room, bin: [:blue, :red] },
  habits: kitchen.habits,
  tuning: Tuning { scale: :catnap, instrument: :robot },
  tempo: 120,
}

test "a link is refused wherever it's garbled or cut short" {
  code = codec.base64_url(sample)
  for size in 0..code.size { expect read(code.first_bytes(size)) is none }
  for at in 0..sample.size {
    expect read(codec.base64_url(concat([sample.bytes[..at], "Q", sample.bytes[at + 1..]]))) is none
  }
}
