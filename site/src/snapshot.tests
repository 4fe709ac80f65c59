import ./presets { kitchen }

test "a snapshot reads back as it was written" (snapshot: Snapshot) {
  expect read(write(snapshot)) == snapshot
}

test "a snapshot is refused wherever it's changed or cut short" {
  start = Mark { index: 0, number: 0 }
  entry = Entry { room: kitchen.room, habits: kitchen.habits, origin: start, last: 20 }
  outline = Outline { takes: [entry], playhead: start }
  text = write(Snapshot { outline, tuning: Tuning {}, tempo: 240, link: "" })
  for at in 0..text.size {
    expect read(text[..at]) is none

    // Each of these would spell another possible tape somewhere.
    for other in ["1", "r", "."] {
      changed = "{text[..at]}{other}{text[at + 1..]}"
      expect changed == text or read(changed) is none
    }
  }
}
