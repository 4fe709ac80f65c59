import test_tabs { css, open_tab }
import ./driving { step }
import ./ear { Ear }
import ./reading { counter, drawn_row, vacuum }
import ./speaker { Speaker }

with test_tabs, Speaker = Ear {}

test "the table names each color's pitch" {
  tab = open_tab("/")
  expect tab.texts(css(".name small")) == ["G", "A", "B", "D", "E", "G"]
}

test "new habits are followed, and rewinding brings the old ones back" {
  tab = open_tab("/")
  tab.type("Turn at blue", "turn around")
  tab.click("Swallow blue")
  tab.type("At a wall or a plant it will", "veer right")
  step(tab, 1)
  expect vacuum(tab) == "column 3, row 5, heading west." and drawn_row(tab, 5) == "v.by.ooo.ry."
  step(tab, 3)
  expect vacuum(tab) == "column 1, row 5, heading northwest." and counter(tab) == "Take 4, beat 4"
  tab.type("Rewind", "0")
  expect tab.value("Turn at blue") == "straight" and tab.is_checked("Swallow blue")
  expect tab.value("At a wall or a plant it will") == "hard_right"
}

test "a habit or a rule that's changed after a rewind leaves the room that's showing" {
  tab = open_tab("/")
  step(tab, 6)
  tab.type("Rewind", "2")
  (control, choice) = each(
    ("Turn at red", "turn around"),
    ("At a wall or a plant it will", "veer left"),
    ("Notes that wake the cat", "1 note"),
  )
  tab.type(control, choice)
  expect counter(tab) == "Take 2, beat 0" and vacuum(tab) == "column 4, row 5, heading east."
  expect drawn_row(tab, 5) == "v....ooo.ry."
    and tab.texts(css(".bin .sr-only")) == ["Blue", "Yellow"]
}
