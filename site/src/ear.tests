// A speaker that makes no sound. Tests that use it need no audio device, and can read its calls.
import ./score { Sound }
import ./speaker { Speaker }

pub data Ear {}

pub Ear is Speaker {
  fn play_beat(self, _sounds: [Sound], _length: Duration) {}
  fn play_now(self, _sound: Sound) {}
  fn set_volume(self, _percent: Int) {}
}
