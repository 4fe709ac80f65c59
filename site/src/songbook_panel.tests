import test_tabs { BrowserTab, css, open_tab, role, wait }
import ./driving { enter, set_sound, shared_link, skip_and_keep, sound_values, step }
import ./ear { Ear }
import ./pressing { middle_of, open_phone, press_along, tap_slowly, tap_tile }
import ./reading { counter, kept_names, kept_sizes, notices, scene, sum, vacuum, verdict }
import ./score { Scale }
import ./speaker { Speaker }

with test_tabs, Speaker = Ear {}

test "only a groove that's announced can be kept" {
  tab = open_tab("/")
  expect not tab.is_visible(role(:button, "Keep")) and kept_names(tab).is_empty()
  tab.click("Skip ahead")
  expect tab.is_visible(role(:button, "Keep"))
  tab.click("Step back")
  expect not tab.is_visible(role(:button, "Keep"))
}

test "a kept groove is listed with its notes, its beats, its sound and its tune" {
  tab = open_tab("/")
  set_sound(tab, "Instrument", "Robot")
  skip_and_keep(tab)
  expect notices(tab) == ["Kept in the songbook, as “Groove 1”."]
  expect tab.texts(css("#songbook .about")) == ["Groove 1 21 notes in 32 beats Sunbeam, Robot"]

  // The lap's first note is violet, on its second beat.
  expect tab.is_visible(role(:img, "The tune of Groove 1"))
  paths = Color.all.map(color => tab.attribute(css(".tune .ink-{color.name}"), "d") else "")
  expect paths[Int(Color.violet)].starts_with("M1.1 0.5h.8")
  expect paths.join("").bytes.count(letter => letter == 'M') == 21
}

test "a groove is kept once from whichever beat, and again in another sound" {
  tab = open_tab("/")
  skip_and_keep(tab)
  step(tab, 5)
  for _ in 0..2 { tab.click("Swallow red") }
  skip_and_keep(tab)
  expect counter(tab) == "Take 3, beat 0"
  expect verdict(tab).starts_with("In a groove of 32 beats") and verdict(tab).contains("beat 0.")
  expect notices(tab).has("That's in the songbook already, as “Groove 1”.")
  expect kept_names(tab) == ["Groove 1"]
  set_sound(tab, "Scale", "Catnap")
  tab.click("Keep")
  expect kept_names(tab) == ["Groove 1", "Groove 2"]
}

test "a groove whose cat keeps time is kept once, from whichever bar" {
  tab = open_tab("/")
  tab.type("When the cat paws", "on every 3rd beat")
  skip_and_keep(tab)
  step(tab, 3)
  for _ in 0..2 { tab.click("Swallow red") }
  skip_and_keep(tab)
  expect counter(tab) == "Take 4, beat 0" and verdict(tab).starts_with("In a groove of 96 beats")
  expect notices(tab).first() == "That's in the songbook already, as “Groove 1”."
  expect kept_names(tab) == ["Groove 1"]
}

test "a groove that settles partway through a bar is kept, and opens with the cat in time" {
  set_time_limit(120s)
  tab = open_tab("/")
  tab.type("When the cat paws", "on every 3rd beat")
  skip_and_keep(tab)
  expect verdict(tab)
    == "In a groove of 96 beats Floor, bin, position and heading all repeat from beat 276. Each lap plays 37 notes."
  heard = next_scenes(tab)

  other = open_tab("/")
  expect kept_sizes(other) == ["37 notes in 96 beats"]
  other.click("Open Groove 1")
  expect counter(other) == "Take 2, beat 0"
  expect verdict(other).starts_with("In a groove of 96 beats")
    and verdict(other).contains("beat 0.")
  expect next_scenes(other) == heard
  other.click("Keep")
  expect kept_names(other) == ["Groove 1"]
}

// The room on each of the next few beats, without the counter.
fn next_scenes(tab: BrowserTab) -> List<Text> {
  var scenes = List<Text>()
  for _ in 0..9 {
    step(tab, 1)
    scenes.push(scene(tab)[1..].join(" "))
  }

  scenes
}

test "two tabs list each other's grooves without a reload, and another browser doesn't" {
  first = open_tab("/")
  second = open_tab("/")
  skip_and_keep(first)
  enter(second, "Threadbare")
  skip_and_keep(second)
  for tab in [first, second] {
    expect kept_names(tab) == ["Groove 1", "Groove 2"]
    expect kept_sizes(tab) == ["21 notes in 32 beats", "8 notes in 28 beats"]
  }

  expect kept_names(open_tab("/", browser: "friend")).is_empty()
}

test "the Songbook button takes the focus to the songbook" {
  tab = open_tab("/")
  tab.click("Songbook")
  expect tab.is_focused(css("#songbook"))
}

test "a groove outlasts its tab, and opens as a take that Step back undoes" {
  first = open_tab("/")
  first.click("Skip ahead")
  step(first, 5)
  first.click("Keep")
  first.close()

  tab = open_tab("/")
  expect kept_names(tab) == ["Groove 1"] and kept_sizes(tab) == ["21 notes in 32 beats"]
  tab.click("Open Groove 1")
  expect counter(tab) == "Take 2, beat 0" and vacuum(tab) == "column 5, row 1, heading east."
  expect verdict(tab).starts_with("In a groove of 32 beats") and verdict(tab).contains("beat 0.")
  expect sum(tab) == "7 in here + 29 on the floor = 36 notes"
  tab.click("Step back")
  expect counter(tab) == "Take 1, beat 0"
  tab.click("Clear all notes")
  tab.click("Skip ahead")
  expect verdict(tab).starts_with("In a rut") and not tab.is_visible(role(:button, "Keep"))
}

test "Open always begins a take, paused and in the groove's sound, which a reload keeps" {
  set_time_limit(120s)
  tab = open_tab("/")
  set_sound(tab, "Scale", "Catnap")
  set_sound(tab, "Instrument", "Robot")
  skip_and_keep(tab)
  set_sound(tab, "Scale", "Teahouse")
  set_sound(tab, "Instrument", "Kalimba")
  tab.click("Play")
  for number in 2..=3 {
    tab.click("Open Groove 1")
    wait(1s)
    expect counter(tab) == "Take {number}, beat 0" and tab.is_focused(role(:button, "Play"))
  }

  tab.reload()
  expect counter(tab) == "Take 3, beat 0" and verdict(tab).starts_with("In a groove of 32 beats")
  expect sound_values(tab, ["Scale", "Instrument"]) == ["catnap", "robot"]
}

test "Share links to an opened groove itself, however long it took to find" {
  set_time_limit(120s)
  tab = open_tab("/")
  enter(tab, "Insomnia")
  for _ in 0..7 { tab.click("Skip ahead") }
  expect counter(tab) == "Take 2, beat 13,439"
  tab.click("Keep")
  tab.click("Open Groove 1")

  friend = open_tab(shared_link(tab), browser: "friend")
  expect vacuum(friend) == "column 9, row 7, heading north."
  expect sum(friend) == "6 in here + 28 on the floor = 34 notes"
  friend.click("Skip ahead")
  expect verdict(friend)
    == "In a groove of 21 beats Floor, bin, position and heading all repeat from beat 0. Each lap plays 11 notes."
}

fn rename(tab: BrowserTab, name: Str, typed: Str) {
  tab.click("Rename {name}")
  tab.type("Name", typed)
  tab.press("enter")
}

test "a groove can be renamed, unless the name is refused, and that frees its number" {
  tab = open_tab("/")
  skip_and_keep(tab)
  set_sound(tab, "Scale", "Catnap")
  tab.click("Keep")
  rename(tab, "Groove 1", "  Supper ")
  expect kept_names(tab) == ["Supper", "Groove 2"] and tab.is_focused("Rename Supper")
  for (typed, reason) in [
    ("Supper", "Another groove has that name."),
    ("   ", "A name can't be blank."),
    ("abcdefghijklmnopqrstuvwxyzabcdefghijklmno", "A name can have at most 40 characters."),
  ] {
    rename(tab, "Groove 2", typed)
    expect tab.texts(css("form [role=alert]")) == [reason]
    tab.click("Cancel")
    expect kept_names(tab) == ["Supper", "Groove 2"]
  }

  set_sound(tab, "Scale", "Teahouse")
  tab.click("Keep")
  tab.reload()
  expect kept_names(tab) == ["Supper", "Groove 2", "Groove 1"]
}

test "the keys that are typed into a name aren't shortcuts" {
  tab = open_tab("/")
  skip_and_keep(tab)
  rename(tab, "Groove 1", "No. 5, why?")
  expect kept_names(tab) == ["No. 5, why?"] and counter(tab) == "Take 1, beat 157"
}

test "Delete asks first, and leaves the tape alone" {
  tab = open_tab("/")
  skip_and_keep(tab)
  tab.click("Delete Groove 1")
  tab.click("Cancel")
  expect kept_names(tab) == ["Groove 1"]
  tab.click("Delete Groove 1")
  tab.click("Delete")
  expect kept_names(tab).is_empty() and tab.is_focused(css("#songbook"))
  expect kept_names(open_tab("/")).is_empty() and tab.is_visible("1 groove")
}

test "a double tap on Open leaves the kept room as it is, and a later tap draws" {
  set_time_limit(120s)
  first = open_phone()
  first.click("Skip ahead")
  for scale in Scale.all {
    set_sound(first, "Scale", scale.label)
    first.click("Keep")
  }

  gap = each(150ms, 400ms)
  for number in 1..=5 {
    tab = open_phone()
    tap_slowly(tab, ["Songbook"])
    spot = middle_of(tab.bounding_box("Open Groove {number}"))
    press_along(tab, :finger, [spot])
    wait(gap)
    press_along(tab, :finger, [spot])
    expect counter(tab) == "Take 2, beat 0" and sum(tab).ends_with("= 36 notes")
    expect verdict(tab).starts_with("In a groove of 32 beats")
    wait(1s)
    tap_tile(tab, 2, 1)
    expect counter(tab) == "Take 3, beat 0" and sum(tab).ends_with("= 37 notes")
    tab.close()
  }
}
