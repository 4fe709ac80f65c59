// A song as a standard MIDI file, in format 1.
import ./score { Tempo }
import ./song { Song }
import ./tracks { Track, ticks_a_beat, ticks_a_quarter }

const note_off: u8 = 0x80
const note_on: u8 = 0x90
const velocity: u8 = 96

table Meta     | code: u8 {
  text         | 0x01
  track_name   | 0x03
  marker       | 0x06
  end_of_track | 0x2f
  tempo        | 0x51
}

// The format's largest number, which has four groups of seven bits.
const longest_wait = 0x0fff_ffff

// A track that's being written, whose latest event was at `tick`.
type Events { bytes: List<u8> = [], tick: Int = 0 }

pub fn write(song: Song, tempo: Tempo) -> List<u8> {
  var file = concat(["MThd"])
  file.put_be32(6)
  for number in [1, 1 + Track.all.size, ticks_a_quarter] { file.put_be16(u16(number)) }

  end = song.length() * ticks_a_beat
  put_track(edit file, conductor(song, tempo), end)
  for track in Track.all { put_track(edit file, notes(song, track), end) }
  file
}

fn put_track(edit file: List<u8>, take events: Events, end: Int) {
  events.put_meta(end, :end_of_track, [])
  file.extend("MTrk")
  file.put_be32(u32(events.bytes.size))
  file.extend(events.bytes)
}

fn microseconds_a_quarter(tempo: Tempo) -> Int {
  // Two beats take this long, to the nearest microsecond.
  claim 2 * (result * tempo - 120_000_000).abs() <= tempo

  (240_000_000 + tempo) / (2 * tempo)
}

fn conductor(song: Song, tempo: Tempo) -> Events {
  var events = Events {}, quarter = List<u8>()
  quarter.put_be32(u32(microseconds_a_quarter(tempo)))
  events.put_meta(0, :tempo, quarter[1..])
  for index, part in song.parts {
    events.put_meta(song.start_of(index) * ticks_a_beat, :marker, part.kept.name)
  }

  events
}

fn notes(song: Song, track: Track) -> Events {
  var events = Events {}
  events.put_meta(0, :track_name, track.label)

  // The file counts channels from 0.
  channel = u8(track.channel - 1)
  for index, part in song.parts {
    start = song.start_of(index)
    for at, note in track.pitches(part) {
      pitch = u8(note else continue)
      tick = (start + at) * ticks_a_beat
      events.put(tick + track.delay, [note_on | channel, pitch, velocity])
      events.put(tick + ticks_a_beat, [note_off | channel, pitch, 0])
    }
  }

  events
}

fn Events.put(edit self, tick: Int, event: [u8]) {
  require tick >= @tick

  // A track that rests through a very long song needs an empty text now and then.
  while tick - @tick > longest_wait {
    put_number(edit @bytes, longest_wait)
    @bytes.extend([0xff, Meta.text.code, 0])
    @tick += longest_wait
  }

  put_number(edit @bytes, tick - @tick)
  @bytes.extend(event)
  @tick = tick
}

fn Events.put_meta(edit self, tick: Int, kind: Meta, body: [u8]) {
  @put(tick, [0xff, kind.code])
  put_number(edit @bytes, body.size)
  @bytes.extend(body)
}

// Seven bits go in each byte, highest first, and all but the last have their top bit set.
fn put_number(edit bytes: List<u8>, number: Int) {
  require 0 <= number <= longest_wait

  for shift in [21, 14, 7] {
    if (number >> shift) > 0 { bytes.push(0x80 | u8((number >> shift) & 0x7f)) }
  }

  bytes.push(u8(number & 0x7f))
}
