import test_tabs { BrowserTab, css, open_tab, wait }
import ./driving { step }
import ./ear { Ear }
import ./reading { counter, drawn_row, sum, vacuum, verdict }
import ./speaker { Speaker }

with test_tabs, Speaker = Ear {}

fn point_at_tile(tab: BrowserTab, column: Int, row: Int) {
  tab.point_at(css("#room"), F64(column * 60 - 30), F64(row * 60 - 30))
}

// Presses on the second row, which has only an orange note, and drags along it.
fn begin_drag(tab: BrowserTab, from: Int, to: Int) {
  point_at_tile(tab, from, 2)
  tab.pointer_down()
  point_at_tile(tab, to, 2)
}

test "a drag lays notes as one take, and replaces the note in its way" {
  tab = open_tab("/")
  tab.click("Place green notes")
  begin_drag(tab, 4, 7)
  expect tab.count(css(".preview .ink-green")) == 4
  tab.pointer_up()
  expect drawn_row(tab, 2) == "...gggg....." and counter(tab) == "Take 2, beat 0"
  expect sum(tab) == "0 in here + 39 on the floor = 39 notes"
  tab.click("Step back")
  expect drawn_row(tab, 2) == ".....o......"
}

test "a stroke made during play doesn't bring back what was swallowed meanwhile" {
  tab = open_tab("/")
  tab.click("Erase")
  tab.click("Play")
  begin_drag(tab, 6, 6)
  wait(850ms)
  tab.pointer_up()
  expect drawn_row(tab, 2) == "............" and drawn_row(tab, 5) == "v.....oobry."
  expect sum(tab) == "2 in here + 33 on the floor = 35 notes" and tab.is_visible("Pause")
}

test "a drag may end outside the room, and the pointer is then free" {
  tab = open_tab("/")
  begin_drag(tab, 11, 15)
  tab.pointer_up()
  point_at_tile(tab, 1, 2)
  expect drawn_row(tab, 2) == ".....o....rr" and tab.count(css(".preview")) == 0
}

test "Escape, a lost touch, a right click and a click on the wall change nothing" {
  tab = open_tab("/")
  begin_drag(tab, 1, 4)
  tab.press("escape")
  tab.pointer_up()
  tab.finger_down(css("#room"), 30.0, 90.0)
  tab.cancel_touch()
  expect tab.count(css(".preview")) == 0
  tab.right_click(css("#room"))
  point_at_tile(tab, 3, 0)
  tab.pointer_down()
  tab.pointer_up()
  expect counter(tab) == "Take 1, beat 0"
}

test "going to another window cancels a stroke" {
  tab = open_tab("/")
  begin_drag(tab, 1, 4)
  tab.hide()
  tab.show()
  expect tab.count(css(".preview")) == 0
  tab.pointer_up()
  expect counter(tab) == "Take 1, beat 0"
}

test "a second finger doesn't join a stroke" {
  tab = open_tab("/")
  tab.finger_down(css("#room"), 30.0, 90.0)
  tab.finger_down(css("#room"), 690.0, 90.0, finger: 2)
  tab.finger_move(css("#room"), 630.0, 90.0, finger: 2)
  tab.finger_up(finger: 2)
  tab.finger_move(css("#room"), 90.0, 90.0)
  tab.finger_up()
  expect drawn_row(tab, 2) == "rr...o......"
}

test "a palm that the browser rejects doesn't cancel a stroke" {
  tab = open_tab("/")
  begin_drag(tab, 1, 4)
  tab.finger_down(css("#room"), 690.0, 390.0)
  tab.cancel_touch()
  tab.pointer_up()
  expect drawn_row(tab, 2) == "rrrr.o......"
}

test "whatever a finger does meanwhile, a stroke lays its own tiles and no others" {
  set_time_limit(120s)
  tab = open_tab("/")
  begin_drag(tab, 1, 2)
  (target, x, y) = each((css("#room"), 690.0, 90.0), (css("h1"), 10.0, 10.0), ("Erase", 10.0, 10.0))
  tab.finger_down(target, x, y)
  if each(false, true) { tab.finger_move(css("#room"), 570.0, 90.0) }
  match each("lifts", "is rejected", "stays") {
    "lifts" => tab.finger_up()
    "is rejected" => tab.cancel_touch()
    else => {}
  }

  point_at_tile(tab, 4, 2)
  tab.pointer_up()
  expect drawn_row(tab, 2) == "rrrr.o......" and counter(tab) == "Take 2, beat 0"
}

test "the keyboard places a note" {
  tab = open_tab("/")
  for key in ["left", "down", "right", "enter", "enter"] { tab.press_in(css("#room"), key) }
  expect drawn_row(tab, 2) == ".r...o......" and counter(tab) == "Take 2, beat 0"
  expect tab.texts(css("#cursor-says")) == ["Column 2, row 2: red note"]
}

test "each arrow moves the cursor its own way, and stops at a wall" {
  tab = open_tab("/")
  for (key, expected) in [
    ("down", "Column 1, row 2: bare"),
    ("right", "Column 2, row 2: bare"),
    ("up", "Column 2, row 1: bare"),
    ("left", "Column 1, row 1: blue note"),
    ("up", "Column 1, row 1: blue note"),
  ] {
    tab.press_in(css("#room"), key)
    expect tab.texts(css("#cursor-says")) == [expected]
  }
}

test "the vacuum can be set down and aimed" {
  tab = open_tab("/")
  tab.click("Move and aim the vacuum")
  begin_drag(tab, 7, 3)
  tab.pointer_up()
  expect vacuum(tab) == "column 7, row 2, heading west."
}

test "clearing empties the bin too and ends in a rut, until notes are scattered" {
  tab = open_tab("/")
  step(tab, 2)
  tab.click("Clear all notes")
  expect sum(tab) == "0 in here + 0 on the floor = 0 notes" and tab.count(css(".plant")) == 2
  tab.click("Skip ahead")
  expect verdict(tab).starts_with("In a rut") and not tab.has_text(css(".loops"), "groove")
  tab.click("Scatter new notes")
  expect sum(tab) == "0 in here + 36 on the floor = 36 notes"
  expect verdict(tab).starts_with("Still wandering")
}

test "a plant in the vacuum's way bumps it, and the cat turns with it" {
  tab = open_tab("/")
  tab.click("Place plants")
  point_at_tile(tab, 3, 5)
  tab.pointer_down()
  tab.pointer_up()
  expect drawn_row(tab, 5) == "v.Py.ooo.ry." and tab.count(css(".cat.mirrored")) == 0
  step(tab, 1)
  expect vacuum(tab) == "column 2, row 5, heading southwest."
  expect tab.count(css(".heard .bump")) == 1 and tab.count(css(".cat.mirrored")) == 1
}
