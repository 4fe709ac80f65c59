// Plays the song once, as it stood when it was begun. The tape waits meanwhile.
import ./hand
import ./music
import ./player
import ./reel
import ./song { Part, Song }

// `at` is the beat that's showing.
pub data Recital { song: Song, at: Int } where 0 <= at < song.length()

pub var current: Recital? = none

pub live is_playing = @current is not none

pub fn Recital.part(self) -> Part { @song.parts[@song.locate(@at).index] }

pub action play(song: Song) {
  restart if running

  claim never uses reel.change

  player.pause()
  hand.cancel()
  var due = Clock.monotonic()
  for at in 0..song.length() {
    @current = Recital { song, at }
    music.play_beat(song.beat_at(at), song.tuning_at(at), player.beat_length)
    due = await player.wait_out_beat(due)
  }

  @current = none
}

pub fn stop() {
  play.stop()
  @current = none
}
