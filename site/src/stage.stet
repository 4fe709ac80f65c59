// What the page shows: the song while that's playing, and otherwise the tape.
import ./beat { Beat, forecast }
import ./grid { Spot }
import ./music
import ./player
import ./recital
import ./reel

pub const beats_ahead = 24

live part = recital.current.map(current => current.part())

// The song's beats count from 1 here, as a take's do.
pub live number = if recital.current is some(current) {
  current.at + 1
} else {
  reel.tape.playhead.number
}

pub live now = beat_at(@number)
pub live habits = @part?.kept.groove.recording.habits else player.habits
pub live tuning = @part?.kept.groove.tuning else music.tuning

pub live upcoming = if recital.current is some(current) {
  List.filled_by(
    min(beats_ahead, current.song.length() - @number),
    ahead => beat_at(@number + 1 + ahead),
  )
} else {
  forecast(@now.room, @habits, @number, beats_ahead)
}

// The tiles of the loop to trace, if there's one yet.
pub live lap = if @part is some(part) {
  spots_of(part.kept.groove.recording.lap())
} else if reel.tape.loop_now() is none {
  List<Spot>()
} else {
  spots_of(reel.tape.current_take().lap())
}

pub fn spots_of(beats: [Beat]) -> List<Spot> { beats.map(beat => beat.room.position) }

pub fn beat_at(number: Size) -> Beat {
  current = recital.current else return reel.tape.current_take().at(number)
  if number == 0 {
    current.song.parts[0].kept.groove.at(0)
  } else {
    current.song.beat_at(number - 1)
  }
}
