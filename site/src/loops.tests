import test_tabs { css, open_tab, wait }
import ./ear { Ear }
import ./habits { Habits }
import ./reading { counter, grooves, link_to, step, verdict }
import ./room { Room }
import ./speaker { Speaker }

with test_tabs, Speaker = Ear {}

const kitchen_groove = "In a groove of 32 beats Floor, bin, position and heading all repeat from beat 157. Each lap plays 21 notes."

test "the groove is announced on the beat that the room repeats, and no sooner" {
  set_time_limit(120s)
  tab = open_tab("/")
  tab.click("Play")
  wait(250ms * 187 + 100ms)
  expect counter(tab) == "Take 1, beat 188"
  expect verdict(tab) == "Still wandering The room hasn't repeated yet."
  expect tab.count(css(".lap, .looping")) == 0
  step(tab, 1)
  expect verdict(tab) == kitchen_groove
  expect tab.count(css(".lap, .looping")) == 2

  // The counter goes on, while the slider goes round again.
  step(tab, 1)
  expect counter(tab) == "Take 1, beat 190" and tab.value("Rewind") == "158"
}

test "skipping finds the groove, which can be rewound out of and played again" {
  tab = open_tab("/")
  tab.click("Skip ahead")
  expect counter(tab) == "Take 1, beat 157" and tab.value("Rewind") == "157"
  expect verdict(tab) == kitchen_groove
  lap = (tab.attribute(css(".lap"), "points") else "").split(' ').list()
  expect lap.size == 32 and lap[0] == "330,30" and lap[31] == "270,30"
  tab.type("Rewind", "156")
  expect verdict(tab) == "Still wandering This take settles at beat 157."
  tab.click("1 groove")
  tab.click("Take 1: 21 notes in 32 beats")
  expect counter(tab) == "Take 1, beat 158" and tab.is_visible("Pause")
}

test "the dotted path shows the left turn at red" {
  tab = open_tab("/")
  step(tab, 1)
  expect tab.attribute(css(".ahead"), "points")
    == "150,270 210,270 270,270 330,270 390,270 450,270 510,270 570,270 570,210"
}

test "a loop that plays a single note is a groove" {
  tab = open_tab("/")
  tab.click("Clear all notes")
  tab.click("Place violet notes")
  for key in ["right", "right", "right", "enter"] { tab.press_in(css("#room"), key) }
  tab.click("Skip ahead")
  expect verdict(tab)
    == "In a groove of 56 beats Floor, bin, position and heading all repeat from beat 0. Each lap plays 1 note."
  expect grooves(tab, "1 groove") == ["Take 3: 1 note in 56 beats"]
}

test "every loop that plays a note is announced and listed as a groove, and no other is" {
  tab = open_tab("/")

  // The vacuum shuttles along the top row, so a lap passes its ends once and the rest twice.
  for (spots, notes) in [([11, 50], 1), ([50, 51], 0), ([0, 50], 1), ([5, 50], 2), ([5, 11], 3)] {
    var room = Room { position: 0, heading: :east }
    for spot in spots { room.floor[spot] = :note(:red) }
    tab.visit(link_to(room, Habits { bounce: :back }))
    tab.click("Skip ahead")
    expect tab.texts(css(".verdict h2"))
      == ["In a {if notes == 0 { "rut" } else { "groove" }} of 24 beats"]
    expect tab.count(css(".grooving")) == min(notes, 1)
  }

  expect grooves(tab, "4 grooves") == [
    "Take 2: 1 note in 24 beats",
    "Take 4: 1 note in 24 beats",
    "Take 5: 2 notes in 24 beats",
    "Take 6: 3 notes in 24 beats",
  ]
}
