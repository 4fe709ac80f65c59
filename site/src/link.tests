import ./presets { kitchen }
import ./room { Color }

test "a link gives back its setup, unless the vacuum is inside a plant" (setup: Setup) {
  is_possible = setup.room.floor[setup.room.position] != :plant
  expect read(write(setup)) == if is_possible { some(setup) } else { none }
}

test "a link that's been tampered with is refused" {
  room = Room { position: 5, heading: :east, bin: List.filled(8, Color.red) }
  code = write(Setup { room, habits: Habits {}, tuning: Tuning {}, tempo: 240 })
  text = (codec.from_base64(code) else panic("it was just written")).utf8_lossy()
  (good, bad) = each(
    (`"position":5`, `"position":96`),
    (`"bin":[`, `"bin":["red",`),
    (`"floor":".`, `"floor":"rb`),
    (`"wakes_at":3`, `"wakes_at":0`),
    (`"bounce":"hard_right"`, `"bounce":"straight"`),
    (`"tempo":240`, `"tempo":0`),
  )
  expect read(codec.base64_url(text.replace(good, bad))) is none
  expect read(code.first_bytes(200)) is none
}

test "a link with a damaged name is refused, and not read as the default" {
  setup = Setup { room: kitchen.room, habits: kitchen.habits, tuning: Tuning {}, tempo: 240 }
  text = (codec.from_base64(write(setup)) else panic("it was just written")).utf8_lossy()
  expect read(codec.base64_url(text.replace(`"cat"`, `"cbt"`))) is none
}
