// What the listener can do with the page's tape, and the clock that plays it.
import random
import ./chance
import ./groove { Groove }
import ./habits { Habits }
import ./music
import ./reel
import ./room { Room }
import ./score { Tempo }
import ./session
import ./take { Take }
import ./tape { Mark }

const longest_skip = 2000

pub var is_playing = false
pub var beats_a_minute: Tempo = 240

pub live now = reel.tape.now()
pub live habits = reel.tape.current_take().habits
pub live has_groove = reel.tape.current_take().has_groove()
pub live beat_length = 1m / @beats_a_minute

pub fn set_tempo(tempo: Tempo) { @beats_a_minute = tempo }
pub fn pause() { @is_playing = false }
pub fn toggle() { @is_playing = not @is_playing }

pub fn load(next: Room, chosen: Habits) {
  reel.change((edit tape) => tape.begin_take_if_changed_or_mid_bar(next, chosen))
}

pub fn open(groove: Groove) {
  pause()
  reel.change((edit tape) => tape.begin_take_in_groove(groove))
  music.tune(groove.tuning)
}

pub fn set_habits(chosen: Habits) {
  reel.change((edit tape) => {
    // Changing a habit leaves the floor, the bin and the vacuum as they were.
    claim tape.now().room == old tape.now().room and tape.current_take().habits == chosen

    tape.begin_take_if_changed(tape.now().room, chosen)
  })
}

pub fn set_room(changed: Room) {
  reel.change((edit tape) => {
    claim tape.now().room == changed
      and tape.current_take().habits == old tape.current_take().habits

    tape.begin_take_if_changed(changed, tape.current_take().habits)
  })
}

pub fn scatter() {
  var rng = fresh_dice()
  set_room(chance.scattered(@now.room, edit rng))
}

pub fn surprise() {
  var rng = fresh_dice()
  (next, chosen) = chance.surprise(edit rng)
  load(next, chosen)
}

fn fresh_dice() -> random.Rng { random.new(Random.bytes(8).load_le64(0)) }

pub fn step_forward() {
  pause()
  play_beat()
}

pub fn step_back() {
  pause()
  reel.change((edit tape) => tape.back())
}

pub fn rewind_to(place: Int) {
  pause()
  reel.change((edit tape) => tape.seek(place))
}

pub fn rewind_to_take(index: Size) {
  claim never uses Take.new except [session.first_tape]

  pause()
  reel.change((edit tape) => {
    // It shows the take's first floor, and the tape gains nothing and loses nothing.
    claim tape.playhead == Mark { index, number: 0 }
    claim identical(tape.takes, old tape.takes) and tape.origins == old tape.origins

    tape.jump(Mark { index, number: 0 })
  })
}

pub fn play_from(mark: Mark) {
  claim never uses Take.new except [session.first_tape]

  reel.change((edit tape) => tape.jump(mark))
  @is_playing = true
}

pub fn skip_ahead() {
  claim never uses Take.new except [session.first_tape]

  meow_at_new_groove(() => reel.change((edit tape) => tape.skip_to_loop(longest_skip)))
}

fn play_beat() {
  claim never uses Take.new except [session.first_tape]

  meow_at_new_groove(() => {
    reel.change((edit tape) => tape.forward())
    music.play_beat(@now, music.tuning, @beat_length)
  })
}

// The cat meows if running on has just brought the take its groove.
fn meow_at_new_groove(run_on: fn()) {
  had_groove = @has_groove
  run_on()
  if @has_groove and not had_groove { music.meow() }
}

task play_on {
  run while @is_playing

  claim never uses Take.new except [session.first_tape]

  var due = Clock.monotonic()
  loop {
    play_beat()
    due = await wait_out_beat(due)
  }
}

// Returns once the next beat is due, and says when that was. Counting from when this one was due
// keeps the tempo true. After a stall, the beats that were missed aren't rushed through.
pub fn wait_out_beat(due: MonotonicTime) -> MonotonicTime {
  next = max(due + @beat_length, Clock.monotonic() + @beat_length / 2)
  await sleep(next - Clock.monotonic())
  next
}
