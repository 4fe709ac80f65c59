import test_tabs { BrowserTab, css, open_tab, wait }
import ./driving { grooves, link_to, step }
import ./ear { Ear }
import ./habits { Cat, Cue, Habits }
import ./reading { counter, scene, verdict }
import ./room { Room }
import ./speaker { Speaker }

with test_tabs, Speaker = Ear {}

const no_loop = "Still wandering There's no loop yet."
const kitchen_groove = "In a groove of 32 beats Floor, bin, position and heading all repeat from beat 157. Each lap plays 21 notes."

test "the groove is announced on the beat that the room repeats, and no sooner" {
  set_time_limit(120s)
  tab = open_tab("/")
  tab.click("Play")
  wait(250ms * 187 + 100ms)
  expect counter(tab) == "Take 1, beat 188"
  expect verdict(tab) == no_loop
  expect tab.count(css(".lap, .looping")) == 0
  step(tab, 1)
  expect verdict(tab) == kitchen_groove
  expect tab.count(css(".lap, .looping")) == 2

  // The counter goes on, while the slider goes round again.
  step(tab, 1)
  expect counter(tab) == "Take 1, beat 190" and tab.value("Rewind") == "158"
}

test "skipping finds the groove, which can be rewound out of and played again" {
  tab = open_tab("/")
  tab.click("Skip ahead")
  expect counter(tab) == "Take 1, beat 157" and tab.value("Rewind") == "157"
  expect verdict(tab) == kitchen_groove
  lap = (tab.attribute(css(".lap"), "points") else "").split(' ').list()
  expect lap.size == 32 and lap[0] == "330,30" and lap[31] == "270,30"
  tab.type("Rewind", "156")
  expect verdict(tab) == "Still wandering This take settles at beat 157."
  tab.click("1 groove")
  tab.click("Take 1: 21 notes in 32 beats")
  expect counter(tab) == "Take 1, beat 158" and tab.is_visible("Pause")
}

test "the dotted path shows the left turn at red" {
  tab = open_tab("/")
  step(tab, 1)
  expect tab.attribute(css(".ahead"), "points")
    == "150,270 210,270 270,270 330,270 390,270 450,270 510,270 570,270 570,210"
}

test "a loop that plays a single note is a groove" {
  tab = open_tab("/")
  tab.click("Clear all notes")
  tab.click("Place violet notes")
  for key in ["right", "right", "right", "enter"] { tab.press_in(css("#room"), key) }
  tab.click("Skip ahead")
  expect verdict(tab)
    == "In a groove of 56 beats Floor, bin, position and heading all repeat from beat 0. Each lap plays 1 note."
  expect grooves(tab, "1 groove") == ["Take 3: 1 note in 56 beats"]
}

test "every loop that plays a note is announced and listed as a groove, and no other is" {
  tab = open_tab("/")

  // The vacuum shuttles along the top row, so a lap passes its ends once and the rest twice.
  for (spots, notes) in [([11, 50], 1), ([50, 51], 0), ([0, 50], 1), ([5, 50], 2), ([5, 11], 3)] {
    var room = Room { position: 0, heading: :east }
    for spot in spots { room.floor[spot] = :note(:red) }
    tab.visit(link_to(room, Habits { bounce: :back }))
    tab.click("Skip ahead")
    expect tab.texts(css(".verdict h2"))
      == ["In a {if notes == 0 { "rut" } else { "groove" }} of 24 beats"]
    expect tab.count(css(".grooving")) == min(notes, 1)
  }

  expect grooves(tab, "4 grooves") == [
    "Take 2: 1 note in 24 beats",
    "Take 4: 1 note in 24 beats",
    "Take 5: 2 notes in 24 beats",
    "Take 6: 3 notes in 24 beats",
  ]
}

// Plays on from beat 0, and pauses.
fn play_to(tab: BrowserTab, number: Int) {
  tab.click("Play")
  wait(250ms * (number - 1) + 100ms)
  tab.click("Pause")
  expect counter(tab).ends_with("beat {number}")
}

test "a room that repeats at another point in the bar has no loop yet, and isn't said to be new" {
  set_time_limit(120s)
  tab = open_tab("/")
  tab.type("When the cat paws", "on every 3rd beat")
  play_to(tab, 182)
  earlier = scene(tab)
  step(tab, 32)
  expect counter(tab) == "Take 2, beat 214" and scene(tab)[1..] == earlier[1..]
  expect verdict(tab) == no_loop
  tab.click("Skip ahead")
  expect verdict(tab).starts_with("In a groove of 96 beats") and verdict(tab).contains("beat 276.")
}

test "a cleared room's path comes round three times before its rut is whole bars" {
  set_time_limit(120s)
  tab = open_tab("/")
  tab.click("Clear all notes")
  tab.type("When the cat paws", "on every 3rd beat")
  play_to(tab, 56)
  expect verdict(tab) == no_loop
  step(tab, 112)
  expect counter(tab) == "Take 3, beat 168" and verdict(tab).starts_with("In a rut of 168 beats")
}

test "whenever the cat paws, the panel says only that there's no loop, until there's one" {
  set_time_limit(120s)

  // The vacuum shuttles between a wall and a plant, so the room repeats every 10 beats.
  var room = Room { position: 0, heading: :east }
  room.floor[5] = :plant
  cue = each(Cue.all)
  lap = match cue {
    :third_beat => 30
    :fourth_beat => 20
    else => 10
  }

  tab = open_tab(link_to(room, Habits { bounce: :back, cat: Cat { cue } }))
  for _ in 0..lap {
    expect verdict(tab) == no_loop
    step(tab, 1)
  }

  expect verdict(tab).starts_with("In a rut of {lap} beats")
}
