// Synthesizes sounds with Web Audio. It's behind a port, so that a test can hear what's played.
import browser
import random
import ./score { Sound }
import ./timbres { Partial, partials_of }

pub port Speaker {
  // Plays a beat that's just beginning. It's heard half way through, as the vacuum meets the note.
  play_beat(sounds: [Sound], length: Duration)
  play_now(sound: Sound)
  set_volume(percent: Int)
}

pub data WebSpeaker {}

const echo_seconds = 1.6
const echo_level = 0.3

// A fade is exponential, so it can't end at zero.
const silence = 0.0005

// Everything is played into `input`.
data Mixer { context: AudioContext, input: GainNode }

// A browser allows sound only after a click or a key press, so this is made for the first sound.
var mixer: Mixer? = none
var loudness = 1.0

// When the next beat should be heard, on the audio clock.
var next_beat_at = 0.0

pub WebSpeaker is Speaker {
  fn play_beat(self, sounds: [Sound], length: Duration) { play(sounds, length.float_seconds()) }
  fn play_now(self, sound: Sound) { play([sound], none) }

  fn set_volume(self, percent: Int) {
    speaker.loudness = F64(percent * percent) / 10_000.0
    open = speaker.mixer else return
    open.input.gain.set_target_at_time(speaker.loudness, open.context.current_time, 0.02)
  }
}

// A phone suspends the sound for a call, and doesn't always bring it back. The audio clock stands
// still meanwhile, so only the latest sounds wait for it, or they'd all be heard at once.
action play(sounds: List<Sound>, beat_seconds: F64?) {
  restart if running

  open = open_mixer() else return
  if open.context.state != :running {
    await open.context.resume() catch _ { return }
  }

  now = open.context.current_time
  if beat_seconds is some(seconds) {
    start = book_beat(now, seconds)
    for sound in sounds { ring(open, sound, start + sound.delay * seconds) }
  } else {
    for sound in sounds { ring(open, sound, now + 0.01) }
  }
}

// Timers are a little uneven, so a beat that's about on time is put exactly after the last.
fn book_beat(now: F64, seconds: F64) -> F64 {
  wanted = now + seconds / 2.0
  start = if (@next_beat_at - wanted).abs() < seconds * 0.4 { @next_beat_at } else { wanted }
  @next_beat_at = start + seconds
  start
}

// Returns none in a browser that has no Web Audio, where the page plays in silence.
fn open_mixer() -> Mixer? {
  if @mixer is none and window.supports("AudioContext") { @mixer = new_mixer() }
  @mixer
}

fn new_mixer() -> Mixer {
  context = AudioContext()
  input = GainNode(context, gain: @loudness)
  echo = ConvolverNode(context, buffer: room_echo(context))
  echo_gain = GainNode(context, gain: echo_level)
  limiter = DynamicsCompressorNode(context, threshold: -8, knee: 6, ratio: 12)
  input.connect(limiter)
  input.connect(echo)
  echo.connect(echo_gain)
  echo_gain.connect(limiter)
  limiter.connect(context.destination)
  Mixer { context, input }
}

// A tiled room's answer to a clap is close to noise that dies away.
fn room_echo(context: AudioContext) -> AudioBuffer {
  length = (context.sample_rate * echo_seconds).to_int_clamped(1, 1_000_000)
  buffer = AudioBuffer(length: length, number_of_channels: 2, sample_rate: context.sample_rate)
  var rng = random.new(0)
  for channel in 0..2 {
    samples =
      List.filled_by(length, at => F32((rng.float() - 0.5) * (-6.0 * F64(at) / F64(length)).exp()))
    buffer.copy_to_channel(Float32Array(samples), channel)
  }

  buffer
}

fn ring(open: Mixer, sound: Sound, start: F64) {
  panner = StereoPannerNode(open.context, pan: sound.pan)
  panner.connect(open.input)
  for partial in partials_of(sound.voice) {
    envelope = GainNode(open.context, gain: 0)
    envelope.gain.set_value_at_time(0, start)
    envelope.gain.linear_ramp_to_value_at_time(partial.level, start + partial.attack)
    envelope.gain.exponential_ramp_to_value_at_time(silence, start + partial.fade)
    envelope.connect(panner)
    oscillator(open.context, partial, sound.hertz(), start).connect(envelope)
  }
}

fn oscillator(context: AudioContext, partial: Partial, hertz: F64, start: F64) -> OscillatorNode {
  shape: OscillatorType = match partial.wave {
    :sine => :sine
    :triangle => :triangle
    :square => :square
  }

  frequency = hertz * partial.ratio
  tone = OscillatorNode(context, frequency: frequency, type: shape)
  tone.frequency.set_value_at_time(frequency, start)
  tone.frequency.exponential_ramp_to_value_at_time(frequency * partial.bend, start + partial.fade)
  tone.start(start)
  tone.stop(start + partial.fade)
  tone
}
