import test_tabs { open_tab }
import ./driving { enter, step }
import ./ear { Ear }
import ./reading { counter, drawn_row, sum, verdict }
import ./speaker { Speaker }

with test_tabs, Speaker = Ear {}

test "each room's groove stays on the tape after another room is opened" {
  tab = open_tab("/")
  tab.click("Skip ahead")
  enter(tab, "Threadbare")
  expect drawn_row(tab, 2) == ".ry.gb.vb.r." and tab.value("Turn at red") == "right"
  expect verdict(tab) == "Still wandering There's no loop yet."
  tab.click("Skip ahead")
  tab.click("2 grooves")
  expect tab.is_visible("Take 2: 8 notes in 28 beats")
  tab.click("Take 1: 21 notes in 32 beats")
  expect counter(tab) == "Take 1, beat 158" and tab.value("Turn at red") == "left"
}

test "a skip that finds no loop says so, and announces none" {
  tab = open_tab("/")
  enter(tab, "Insomnia")
  tab.click("Skip ahead")
  expect tab.is_visible("There's no loop in the first 2,000 beats.")
  expect verdict(tab) == "Still wandering There's no loop yet."
  expect counter(tab) == "Take 2, beat 2,000" and tab.value("Rewind") == "2001"
}

test "each surprise is a new take" {
  tab = open_tab("/")
  enter(tab, "Surprise me")
  enter(tab, "Surprise me")
  expect counter(tab) == "Take 3, beat 0" and sum(tab) == "0 in here + 36 on the floor = 36 notes"
}

test "choosing the room that's showing begins no take" {
  tab = open_tab("/")
  enter(tab, "Midnight kitchen")
  expect counter(tab) == "Take 1, beat 0"
  step(tab, 1)
  for _ in 0..2 {
    enter(tab, "Midnight kitchen")
    expect counter(tab) == "Take 2, beat 0"
  }
}
