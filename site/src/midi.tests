import ./song { Plans, played_by_hand, song_of }

pub data Note { channel: Int, pitch: Int, from: Int, to: Int }

// What a track says. Its markers and tempos come with their ticks.
pub data Parsed {
  name: Text = "",
  tempos: List<(Int, Int)> = [],
  markers: List<(Int, Text)> = [],
  notes: List<Note> = [],
  end: Int? = none,
}

fn next_bytes(bytes: [u8], edit at: Int, count: Int) -> List<u8> {
  at += count
  bytes[at - count..at]
}

fn next_number(bytes: [u8], edit at: Int) -> Int {
  var number = 0
  for _ in 0..4 {
    byte = Int(next_bytes(bytes, edit at, 1)[0])
    number = number * 128 + byte % 128
    if byte < 128 { return number }
  }

  panic("a number has more than four bytes")
}

fn parse_track(bytes: [u8]) -> Parsed {
  var parsed = Parsed {}, at = 0, tick = 0, sounding: Note? = none
  while at < bytes.size {
    expect parsed.end is none
    tick += next_number(bytes, edit at)
    head = next_bytes(bytes, edit at, 2)
    (status, detail) = (Int(head[0]), Int(head[1]))
    if status == 0xff {
      size = next_number(bytes, edit at)
      body = next_bytes(bytes, edit at, size)
      match detail {
        0x01 => {}
        0x03 => parsed.name = body.utf8_lossy()
        0x06 => parsed.markers.push((tick, body.utf8_lossy()))
        0x2f => parsed.end = tick
        0x51 => parsed.tempos.push((tick, Int(body[0]) * 65_536 + Int(body[1]) * 256 + body[2]))
        else => panic("the event is unknown")
      }

      continue
    }

    // A note has to end before the next begins, or a repeated one would be cut short.
    loudness = next_bytes(bytes, edit at, 1)[0]
    if sounding.take() is some(note) {
      expect status == 0x80 + note.channel - 1 and detail == note.pitch
      parsed.notes.push(Note { ..note, to: tick })
    } else {
      expect status / 16 == 9 and detail < 128 and 0 < loudness < 128
      sounding = Note { channel: status % 16 + 1, pitch: detail, from: tick, to: tick }
    }
  }

  expect sounding is none
  parsed
}

// Reads a file of format 1, with five tracks and 480 ticks to the quarter note.
pub fn parse(file: [u8]) -> List<Parsed> {
  var at = 0, tracks = List<Parsed>()
  expect next_bytes(file, edit at, 14) == concat(["MThd", [0, 0, 0, 6, 0, 1, 0, 5, 1, 224]])
  for _ in 0..5 {
    head = next_bytes(file, edit at, 8)
    expect head.starts_with("MTrk")
    tracks.push(parse_track(next_bytes(file, edit at, head.be32(4) else panic("it has a size"))))
  }

  expect at == file.size
  tracks
}

test "a saved song is what the vacuum and the cat would play" (plans: Plans) {
  song = song_of(plans)
  played = played_by_hand(song)
  var expected = List.filled(4, List<Note>())
  for at, (beat, tuning) in played {
    (from, to) = (240 * at, 240 * at + 240)
    if beat.move.note() is some(color) {
      pitch = 67 + tuning.scale.steps[Int(color)]
      expected[0].push(Note { channel: 1, pitch, from, to })
      if beat.move is :swallowed(_) {
        expected[1].push(Note { channel: 2, pitch: pitch - 24, from, to })
      }
    } else {
      expected[3].push(Note {
        channel: 10,
        pitch: if beat.move == :bumped { 36 } else { 42 },
        from,
        to,
      })
    }

    if beat.toss is some(toss) {
      pitch = 79 + tuning.scale.steps[Int(toss.color)]
      expected[2].push(Note { channel: 3, pitch, from: from + 120, to })
    }
  }

  tracks = parse(write(song, 240))
  expect tracks[0].notes.is_empty() and tracks[1..].map(track => copy track.notes) == expected
  expect tracks.all(track => track.end == 240 * played.size)
}

test "each part has a marker with its groove's name, however long that is in bytes" {
  var song = song_of([(true, 2), (false, 1), (true, 16)])
  song.parts[1].kept.name = "🐈".repeat(40)
  expect parse(write(song, 240))[0].markers
    == [(0, "Supper"), (15_360, "🐈".repeat(40)), (22_080, "Supper")]
}

test "the tempo makes a beat an eighth note" {
  for (speed, quarter) in [(60, 2_000_000), (140, 857_143), (240, 500_000), (480, 250_000)] {
    expect parse(write(song_of([(true, 1)]), speed))[0].tempos == [(0, quarter)]
  }
}

test "a wait of any length is read back" {
  tick = each(0, 127, 128, 16_383, 16_384, 2_097_152, 0x0fff_ffff, 0x1000_0000, 0x3000_0000)
  var events = Events {}
  events.put_meta(tick, :end_of_track, [])
  expect parse_track(events.bytes).end == tick
}
