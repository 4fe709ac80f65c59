import test_tabs { css, open_tab, role }
import ./ear { Ear }
import ./reading {
  counter, enter, kept_names, kept_sizes, notices, set_sound, skip_and_keep, step, verdict,
}
import ./speaker { Speaker }

with test_tabs, Speaker = Ear {}

test "only a groove that's announced can be kept" {
  tab = open_tab("/")
  expect not tab.is_visible(role(:button, "Keep")) and kept_names(tab).is_empty()
  tab.click("Skip ahead")
  expect tab.is_visible(role(:button, "Keep"))
  tab.click("Step back")
  expect not tab.is_visible(role(:button, "Keep"))
  tab.click("Clear all notes")
  tab.click("Skip ahead")
  expect verdict(tab).starts_with("In a rut") and not tab.is_visible(role(:button, "Keep"))
}

test "a kept groove is listed with its notes, its beats, its sound and its tune" {
  tab = open_tab("/")
  set_sound(tab, "Instrument", "Robot")
  skip_and_keep(tab)
  expect notices(tab) == ["Kept in the songbook, as “Groove 1”."]
  expect tab.texts(css("#songbook .about")) == ["Groove 1 21 notes in 32 beats Sunbeam, Robot"]

  // The lap's first note is violet, on its second beat.
  expect tab.is_visible(role(:img, "The tune of Groove 1"))
  paths = Color.all.map(color => tab.attribute(css(".tune .ink-{color.name}"), "d") else "")
  expect paths[Int(Color.violet)].starts_with("M1.1 0.5h.8")
  expect paths.join("").bytes.count(letter => letter == 'M') == 21
}

test "a groove is kept once from whichever beat, and again in another sound" {
  tab = open_tab("/")
  skip_and_keep(tab)
  step(tab, 5)
  for _ in 0..2 { tab.click("Swallow red") }
  skip_and_keep(tab)
  expect counter(tab) == "Take 3, beat 0"
  expect verdict(tab).starts_with("In a groove of 32 beats") and verdict(tab).contains("beat 0.")
  expect notices(tab).has("That's in the songbook already, as “Groove 1”.")
  expect kept_names(tab) == ["Groove 1"]
  set_sound(tab, "Scale", "Catnap")
  tab.click("Keep")
  expect kept_names(tab) == ["Groove 1", "Groove 2"]
}

test "two tabs list each other's grooves without a reload, and another browser doesn't" {
  first = open_tab("/")
  second = open_tab("/")
  skip_and_keep(first)
  enter(second, "Threadbare")
  skip_and_keep(second)
  for tab in [first, second] {
    expect kept_names(tab) == ["Groove 1", "Groove 2"]
    expect kept_sizes(tab) == ["21 notes in 32 beats", "8 notes in 28 beats"]
  }

  expect kept_names(open_tab("/", browser: "friend")).is_empty()
}

test "the Songbook button takes the focus to the songbook" {
  tab = open_tab("/")
  tab.click("Songbook")
  expect tab.is_focused(css("#songbook"))
}
