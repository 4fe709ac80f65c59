// The listener's choice of sound, and the calls that play things with it.
import ./beat { Beat }
import ./room { Color }
import ./score { Sound, Tuning, sounds_of }
import ./speaker { Speaker }

pub var tuning = Tuning {}
pub var volume = 75

pub fn tune(chosen: Tuning) { @tuning = chosen }
pub fn set_volume(percent: Int) { @volume = percent }

task follow_volume {
  restart on @volume

  Speaker.set_volume(@volume)
}

pub fn play_beat(beat: Beat, chosen: Tuning, length: Duration) {
  Speaker.play_beat(sounds_of(beat, chosen), length)
}

pub fn play_note(color: Color) { Speaker.play_now(@tuning.note(color)) }
pub fn meow() { Speaker.play_now(Sound { voice: :meow }) }
