import test_tabs { css, open_tab, wait }
import ./driving { compose, enter, set_sound, skip_and_keep }
import ./ear { Ear }
import ./midi { Note, parse }
import ./pressing { open_touch_screen, tap_slowly }
import ./reading { kept_names, parts, song_length, verdict }
import ./speaker { Speaker }

with test_tabs, Speaker = Ear {}

test "the song shows its parts, its beats and its time at the current speed, in any tab" {
  tab = open_tab("/")
  other = open_tab("/")
  expect parts(tab).is_empty() and song_length(tab) == "0 beats, 0:00"
  compose(tab)
  for reader in [tab, other, open_tab("/")] {
    expect parts(reader) == ["1. Groove 1 × 2", "2. Groove 2 × 3"]
    expect song_length(reader) == "148 beats, 0:37"
  }

  set_sound(tab, "Speed", "120")
  expect song_length(tab) == "148 beats, 1:14"
  set_sound(tab, "Speed", "140")
  expect song_length(tab) == "148 beats, 1:03"
}

test "a part is added at the end for one lap, and can be moved and removed by the keys" {
  tab = open_tab("/")
  compose(tab)
  tab.press_in("Add to song: Groove 1", "enter")
  expect parts(tab) == ["1. Groove 1 × 2", "2. Groove 2 × 3", "3. Groove 1 × 1"]
  tab.focus("Move part 3 up")
  for _ in 0..3 { tab.press("space") }
  expect parts(tab) == ["1. Groove 1 × 1", "2. Groove 1 × 2", "3. Groove 2 × 3"]
  expect tab.is_focused("Move part 1 up") and tab.is_disabled("Move part 1 up")
  tab.focus("Move part 2 down")
  for _ in 0..2 { tab.press("enter") }
  expect parts(tab) == ["1. Groove 1 × 1", "2. Groove 2 × 3", "3. Groove 1 × 2"]
  expect tab.is_focused("Move part 3 down") and tab.is_disabled("Move part 3 down")
  tab.press_in("Remove part 3", "enter")
  expect tab.is_focused(css("#song"))
  tab.reload()
  expect parts(tab) == ["1. Groove 1 × 1", "2. Groove 2 × 3"]
}

test "the song stops at 32 parts of 16 laps" {
  set_time_limit(120s)
  tab = open_tab("/")
  skip_and_keep(tab)
  for _ in 0..32 { tab.click("Add to song: Groove 1") }
  expect tab.is_disabled("Add to song: Groove 1")
  expect tab.is_visible("A song can have at most 32 parts.")
  expect tab.count(css("[aria-label='Laps of part 32'] option")) == 16
  tab.type("Laps of part 32", "16 laps")
  expect song_length(tab) == "1,504 beats, 6:16"
  tab.click("Remove part 1")
  expect tab.is_enabled("Add to song: Groove 1")
}

test "Delete says how many parts will go, and they don't come back with the name" {
  tab = open_tab("/")
  compose(tab)
  tab.click("Add to song: Groove 1")
  expect song_length(tab) == "180 beats, 0:45"
  expect tab.texts(css(".uses")) == ["In 2 parts", "In 1 part"]
  tab.click("Delete Groove 1")
  expect tab.is_visible("2 parts of the song will go too.")
  tab.click("Cancel")
  expect song_length(tab) == "180 beats, 0:45" and kept_names(tab) == ["Groove 1", "Groove 2"]
  tab.click("Delete Groove 1")
  tab.click("Delete")
  expect song_length(tab) == "84 beats, 0:21" and tab.is_visible("2 grooves")

  tab.type("Rewind", "157")
  tab.click("Keep")
  expect kept_names(tab) == ["Groove 2", "Groove 1"] and parts(tab) == ["1. Groove 2 × 3"]
}

test "Delete asks again if another tab adds a part while it's asking" {
  tab = open_tab("/")
  skip_and_keep(tab)
  tab.click("Delete Groove 1")
  expect tab.is_visible("0 parts of the song will go too.")
  open_tab("/").click("Add to song: Groove 1")
  tab.click("Delete")
  expect tab.is_visible("1 part of the song will go too.") and kept_names(tab) == ["Groove 1"]
  tab.click("Delete")
  expect kept_names(tab).is_empty() and parts(tab).is_empty()
}

test "Save MIDI downloads the song, in its parts' scales and at the page's speed" {
  tab = open_tab("/")
  compose(tab)
  set_sound(tab, "Scale", "Catnap")
  tab.click("Save MIDI")
  expect tab.downloads().map(file => copy file.name) == ["song.mid"]
  tracks = parse(tab.downloads()[0].body)
  expect tracks.map(track => copy track.name) == ["", "Melody", "Bass", "Cat", "Drums"]
  expect tracks.all(track => track.end == 35_520)
  [first, melody, bass, cat, drums] = tracks else panic("there are five")
  expect first.tempos == [(0, 500_000)] and first.markers == [(0, "Groove 1"), (15_360, "Groove 2")]
  expect melody.notes.size == 102
  expect melody.notes[0] == Note { channel: 1, pitch: 79, from: 240, to: 480 }
  expect melody.notes.first_where(note => note.from == 15_600)?.pitch == 72
  expect bass.notes.size == 76
    and bass.notes[0] == Note { channel: 2, pitch: 50, from: 480, to: 720 }
  expect cat.notes.size == 76 and cat.notes[0] == Note { channel: 3, pitch: 83, from: 120, to: 240 }
  expect cat.notes[75] == Note { channel: 3, pitch: 91, from: 35_400, to: 35_520 }
  expect [36, 42].map(pitch => drums.notes.count(note => note.pitch == pitch)) == [8, 38]

  set_sound(tab, "Speed", "120")
  tab.click("Save MIDI")
  expect parse(tab.downloads()[1].body)[0].tempos == [(0, 1_000_000)]
}

test "a cat that keeps time is saved on her beats" {
  tab = open_tab("/")
  enter(tab, "Carousel")
  tab.type("When the cat paws", "on every 2nd beat")
  skip_and_keep(tab)
  expect verdict(tab).starts_with("In a groove of 28 beats") and verdict(tab).contains("beat 30.")
  tab.click("Add to song: Groove 1")
  tab.type("Laps of part 1", "2 laps")
  tab.click("Save MIDI")
  [_, melody, _, cat, _] = parse(tab.downloads()[0].body) else panic("there are five")
  expect melody.notes.size == 28 and cat.notes.size == 20
  expect cat.notes[0] == Note { channel: 3, pitch: 88, from: 360, to: 480 }
  expect cat.notes[19] == Note { channel: 3, pitch: 83, from: 13_320, to: 13_440 }
  expect cat.notes.all(note => note.to % 480 == 0)
}

test "on a phone, a song with a long name fits, and Play song brings the room into view" {
  set_time_limit(120s)
  tab = open_touch_screen(340, 640)
  tap_slowly(tab, ["Skip ahead", "Keep", "Songbook", "Rename Groove 1"])
  name = "W".repeat(40)
  tab.type("Name", name)
  tab.tap("Save")
  wait(6s)
  for label in ["Add to song: {name}", "Play song"] { tab.tap(label) }
  expect not tab.overflows_horizontally(css("html, .panel"))
  for selector in ["#room", "#play", ".counter"] {
    box = tab.bounding_box(css(selector))
    expect box.y > -1.0 and box.y + box.height <= 640.0
  }

  tab.tap(css("#play"))
  expect tab.texts(css(".counter")) == ["Take 1, beat 157"]
}
