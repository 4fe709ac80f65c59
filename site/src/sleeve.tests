import ./groove { groove_in }
import ./song { Plans, song_of }

const supper = Kept { id: "a", order: 7, name: "Supper", groove: groove_in("Carousel") }

test "a groove reads back as it was written" (order: Int, name: Text, tuning: Tuning) {
  kept = Kept { id: "a", order, name, groove: groove_in("Threadbare", tuning: tuning) }
  expect read_groove("a", write_groove(kept)) == kept
}

test "a groove is refused wherever it's changed or cut short" {
  text = write_groove(supper)
  for at in 0..text.size {
    expect read_groove("a", text[..at]) is none
    for other in ["1", "r", "."] {
      changed = "{text[..at]}{other}{text[at + 1..]}"
      expect changed == text or read_groove("a", changed) is none
    }
  }
}

test "a groove is refused if its room doesn't come back, though its checksum is right" {
  body = checksum.unseal(write_groove(supper)) else panic("it was just sealed")
  expect read_groove("a", checksum.seal(body)) == supper
  expect read_groove("a", checksum.seal(body.replace(`"length":28`, `"length":27`))) is none
}

test "a song reads back, less the parts whose grooves have gone" (plans: Plans) {
  song = song_of(plans)
  book = song.parts.map(part => copy part.kept)
  expect read_song(write_song(song), book) == song
  expect read_song(write_song(song), book.filter(kept => kept.name == "Waltz"))?.parts
    == song.parts.filter(part => part.kept.name == "Waltz")
}

test "a song is refused if it's damaged" {
  text = write_song(song_of([(true, 2)]))
  expect read_song(each("", text.first_bytes(30), text.replace(`"laps":2`, `"laps":3`)), []) is none
}
