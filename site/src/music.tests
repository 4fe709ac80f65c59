import test_tabs { open_tab, wait }
import ./driving { set_sounds, skip_and_keep }
import ./ear { Ear }
import ./reading { verdict }
import ./score { Voice }

with test_tabs, Speaker = Ear {}

fn melody() -> List<Sound> {
  Speaker.play_beat.calls.flat_map(
    call => call.args.sounds.filter(sound => sound.voice is :melody(_))
  )
}

// The sounds that aren't part of a beat.
fn heard_at_once() -> List<Voice> { Speaker.play_now.calls.map(call => call.args.sound.voice) }

test "the notes that are rolled over are heard, until Pause" {
  tab = open_tab("/")
  tab.click("Play")
  wait(850ms)
  tab.click("Pause")
  wait(2s)
  expect Speaker.play_beat.calls.size == 4
  expect melody().map(sound => sound.pitch) == [76, 71, 69]
}

test "the sound settings are heard" {
  tab = open_tab("/")
  set_sounds(tab, [
    ("Scale", "Rainy day"), ("Instrument", "Robot"), ("Speed", "60"), ("Volume", "20"),
  ])
  tab.click("Play")
  wait(1500ms)
  expect melody().map(sound => (sound.voice, sound.pitch))
    == [(:melody(:robot), 77), (:melody(:robot), 72)]
  expect Speaker.set_volume.calls.map(call => call.args.percent) == [75, 20]
}

test "the cat meows once for a groove, however often it goes round" {
  tab = open_tab("/")
  tab.click("Skip ahead")
  tab.click("Play")
  wait(9s)
  expect heard_at_once() == [:meow]
}

test "a groove that's played into gets its meow on the beat that closes it" {
  set_time_limit(120s)
  tab = open_tab("/")
  tab.click("Play")
  wait(250ms * 187 + 100ms)
  expect heard_at_once().is_empty()
  wait(250ms)
  expect heard_at_once() == [:meow]
}

test "the cat doesn't meow for a rut, or for a groove that's opened" {
  set_time_limit(120s)
  tab = open_tab("/")
  tab.click("Clear all notes")
  tab.click("Skip ahead")
  expect verdict(tab).starts_with("In a rut of 56 beats")
  expect verdict(tab).ends_with("Put a note in its path.") and heard_at_once().is_empty()
  tab.click("Step back")
  skip_and_keep(tab)
  expect heard_at_once() == [:meow]
  tab.click("Open Groove 1")
  tab.press("space")
  wait(10s)
  expect Speaker.play_beat.calls.size >= 40 and heard_at_once() == [:meow]
}
