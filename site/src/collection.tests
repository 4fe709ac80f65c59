import test_tabs { css, open_tab, role, wait }
import ./ear { Ear }
import ./reading { step, sum }
import ./speaker { Speaker }

with test_tabs, Speaker = Ear {}

test "the bin lists its notes in order, and each color is tallied" {
  tab = open_tab("/")
  step(tab, 2)
  expect tab.texts(css(".bin .sr-only")) == ["Blue", "Yellow"]
  expect sum(tab) == "2 in here + 34 on the floor = 36 notes"
  expect tab.texts(css(".tally li"))
    == ["Red 0+6", "Orange 0+6", "Yellow 1+5", "Green 0+6", "Blue 1+5", "Violet 0+6"]
}

test "the notes that are drawn add up to the same collection on every beat" {
  set_time_limit(120s)
  tab = open_tab("/")
  for _ in 0..30 {
    step(tab, 1)
    for color in Color.all {
      expect tab.count(css(":is(.piece, .bin) .ink-{color.name}")) == 6
    }
  }
}

test "the keyboard can find out what the bin's order and the tally mean" {
  tab = open_tab("/")
  tab.focus("Skip ahead")
  for tip in [
    "The oldest note is on the left. A full bin swallows nothing.",
    "In the bin + on the floor",
  ] {
    tab.press("tab")
    wait(1s)
    expect tab.texts(role(:tooltip)) == [tip]
  }
}
