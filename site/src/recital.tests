import test_tabs { BrowserTab, css, open_tab, role, wait }
import ./driving { compose, empty_room, enter, set_sound, skip_and_keep, sound_values }
import ./ear { Ear }
import ./reading { counter, parts, scene, song_length, sum, vacuum }
import ./score { Sound, sounds_of }
import ./sleeve
import ./snapshot
import ./song { played_by_hand, song_of }
import ./speaker { Speaker }

with test_tabs, Speaker = Ear {}

const beat = 250ms

fn heard() -> List<List<Sound>> { Speaker.play_beat.calls.map(call => copy call.args.sounds) }

fn melody(beats: [List<Sound>]) -> List<Int> {
  beats
    .flat_map(sounds => sounds.filter(sound => sound.voice is :melody(_)))
    .map(sound => sound.pitch)
}

// The song is Threadbare's groove for one lap of 28 beats, and the tape is back at beat 3 of
// take 1.
fn with_short_song() -> BrowserTab {
  tab = open_tab("/")
  enter(tab, "Threadbare")
  set_sound(tab, "Scale", "Teahouse")
  skip_and_keep(tab)
  tab.click("Add to song: Groove 1")
  set_sound(tab, "Scale", "Sunbeam")
  tab.type("Rewind", "3")
  wait(1s)
  tab
}

fn stored_tape(tab: BrowserTab) -> Text {
  tab.stored(:session, snapshot.key) else panic("the tape is kept")
}

test "the song plays once, each part in its own sound, and then the tape is back" {
  set_time_limit(120s)
  tab = open_tab("/")
  compose(tab)
  set_sound(tab, "Scale", "Catnap")
  tab.click("Play song")
  expect counter(tab) == "Part 1, lap 1, beat 1" and heard()[0].first()?.voice == :brush
  expect tab.value("Turn at red") == "left" and tab.value("How far the cat paws") == "3"
  wait(beat * 63 + 100ms)
  expect counter(tab) == "Part 1, lap 2, beat 32" and melody(heard())[..3] == [79, 74, 71]

  wait(beat)
  expect counter(tab) == "Part 2, lap 1, beat 1" and melody(heard()[64..]) == [74]
  expect vacuum(tab) == "column 8, row 7, heading west."
  expect sum(tab) == "1 in here + 19 on the floor = 20 notes"
  expect tab.value("Turn at red") == "right" and tab.value("How far the cat paws") == "1"
  expect tab.texts(css(".now-playing p")) == ["Groove 2: Rainy day, Kalimba"]
  expect tab.texts(css(".habits small")) == ["G", "B♭", "C", "D", "F", "G"]
  wait(beat * 2)
  expect melody(heard()[65..]) == [72, 70]

  wait(beat * 81)
  expect counter(tab) == "Part 2, lap 3, beat 28" and tab.count(css(".coming")) == 0
  wait(beat * 8)
  expect counter(tab) == "Take 2, beat 156" and tab.is_visible(role(:button, "Play"))
  expect tab.count(css(".stretch")) == 2 and heard().size == 148
  expect sound_values(tab, ["Scale"]) == ["catnap"]
}

test "every beat that's heard is what the vacuum and the cat would play" {
  set_time_limit(120s)
  tab = open_tab("/")
  song = song_of([(false, 2), (true, 1), (false, 1)])
  for part in song.parts {
    tab.store(
      :unsent,
      "cat-on-the-vacuum/songbook/groove/{part.kept.id}",
      sleeve.write_groove(part.kept),
    )
  }

  tab.store(:unsent, "cat-on-the-vacuum/songbook/song", sleeve.write_song(song))
  tab.click("Play song")
  wait(1m)
  expect heard() == played_by_hand(song).map(((played, tuning)) => sounds_of(played, tuning))
}

test "the song follows the page's speed, and not its scale" {
  tab = with_short_song()
  tab.click("Play song")
  set_sound(tab, "Speed", "60")
  set_sound(tab, "Scale", "Catnap")
  wait(beat + 2500ms)
  expect Speaker.play_beat.calls.map(call => call.args.length) == [beat, 1s, 1s, 1s]
  expect tab.texts(css(".now-playing p")) == ["Groove 1: Teahouse, Kalimba"]
}

type Ending = finish | deck_button | song_button | space | space_in_room | reload

test "however the song ends, the tape is showing again, paused where it was" {
  set_time_limit(120s)
  tab = with_short_song()
  tab.click("Play")
  wait(100ms)
  before = scene(tab)
  stored = stored_tape(tab)
  tab.click("Play song")
  wait(1s)
  expect counter(tab).starts_with("Part 1") and scene(tab)[1..] != before[1..]
  match each(Ending.finish, :deck_button, :song_button, :space, :space_in_room, :reload) {
    :finish => wait(7s)
    :deck_button => tab.click(css(".deck button", text: "Stop song"))
    :song_button => tab.click(css("#song button", text: "Stop song"))
    :space => tab.press("space")
    :space_in_room => tab.press_in(css("#room"), "space")
    :reload => tab.reload()
  }

  beats = heard().size
  wait(1s)
  expect scene(tab) == before and stored_tape(tab) == stored and heard().size == beats
  expect tab.is_visible(role(:button, "Play")) and tab.is_enabled("Play song")
}

test "while the song plays, no control or key changes the tape" {
  tab = with_short_song()
  before = scene(tab)
  stored = stored_tape(tab)
  tab.press_in("Play song", "enter")
  expect tab.is_focused(css("#play"))
  for label in [
    "Rooms", "Scatter new notes", "Clear all notes", "Step back", "Step forward", "Rewind",
    "Choose a take", "Open Groove 1",
  ] {
    expect tab.is_disabled(label)
  }

  expect tab.count(css("aside :is(select, input, button):not([disabled])")) == 0
  expect tab.count(css("aside :is(select, input)")) == 18
  for key in [",", ".", "enter"] { tab.press_in(css("#room"), key) }
  expect heard().size == 1
  tab.press("space")
  expect scene(tab) == before and stored_tape(tab) == stored
}

test "a stroke draws nothing, whether it's begun during the song or was begun before" {
  set_time_limit(120s)
  tab = with_short_song()
  before = scene(tab)
  is_begun_first = each(true, false)
  if not is_begun_first { tab.click("Play song") }
  tab.point_at(css("#room"), 90.0, 30.0)
  tab.pointer_down()
  if is_begun_first { tab.press_in("Play song", "enter") }
  expect counter(tab).starts_with("Part 1") and tab.count(css(".preview")) == 0
  if each(true, false) { tab.press("space") }
  tab.pointer_up()
  wait(8s)
  expect scene(tab) == before
}

test "a link that's opened during the song stops it, and joins the tape" {
  tab = with_short_song()
  tab.click("Play song")
  tab.visit(empty_room)
  wait(1s)
  expect counter(tab) == "Take 3, beat 0" and heard().size == 1
}

test "the song plays as it stood, though another tab deletes its groove" {
  set_time_limit(120s)
  first = open_tab("/")
  second = open_tab("/")
  expect first.is_disabled("Play song") and first.is_disabled("Save MIDI")
  skip_and_keep(first)
  enter(second, "Threadbare")
  skip_and_keep(second)
  first.click("Add to song: Groove 2")
  first.click("Play song")
  wait(1s)
  second.click("Delete Groove 2")
  second.click("Delete")
  expect parts(first).is_empty() and counter(first).starts_with("Part 1")
  wait(10s)
  expect heard().size == 28 and melody(heard()).size == 8
  expect song_length(first) == "0 beats, 0:00"
  expect first.is_disabled("Play song") and first.is_disabled("Save MIDI")
}

test "random use during the song never breaks the page" {
  set_time_limit(120s)
  tab = with_short_song()
  tab.type("Laps of part 1", "16 laps")
  tab.click("Play song")
  tab.run_random_steps(40)
}
