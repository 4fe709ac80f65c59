import test_tabs { BrowserTab, css, open_tab, role, wait }
import ./driving { empty_room, enter, skip_and_keep, step }
import ./ear { Ear }
import ./outline { Entry }
import ./pressing { open_phone, tap_slowly, tap_take, tap_tile }
import ./reading { counter, drawn_row, scene, sum, vacuum }
import ./snapshot
import ./speaker { Speaker }

with test_tabs, Speaker = Ear {}

test "the slider rewinds to an earlier floor, pauses there, and can come forward again" {
  tab = open_tab("/")
  expect tab.is_disabled("Step back")
  tab.click("Play")
  wait(850ms)
  expect tab.value("Rewind") == "4"
  tab.type("Rewind", "1")
  wait(1s)
  expect counter(tab) == "Take 1, beat 1" and drawn_row(tab, 5) == "v..y.ooo.ry."
  tab.type("Rewind", "4")
  expect counter(tab) == "Take 1, beat 4" and drawn_row(tab, 5) == "v.....oobry."
}

test "the slider's keys visit every floor of every take, and stop at the last" {
  tab = open_tab("/")
  step(tab, 2)
  tab.click("Clear all notes")
  step(tab, 1)
  tab.press_in("Rewind", "home")
  var visited = List<Text>()
  for _ in 0..6 {
    visited.push("{counter(tab)}: {drawn_row(tab, 5)}")
    tab.press("right")
  }

  expect visited == [
    "Take 1, beat 0: v.by.ooo.ry.",
    "Take 1, beat 1: v..y.ooo.ry.",
    "Take 1, beat 2: v....ooo.ry.",
    "Take 2, beat 0: ............",
    "Take 2, beat 1: ............",
    "Take 2, beat 1: ............",
  ]
}

test "a step pauses, and moves one beat either way" {
  tab = open_tab("/")
  tab.click("Play")
  step(tab, 1)
  wait(1s)
  expect counter(tab) == "Take 1, beat 2"
  tab.click("Step back")
  expect vacuum(tab) == "column 3, row 5, heading east."
}

test "Play, pressed again and again, leaves one clock running" {
  tab = open_tab("/")
  for label in ["Play", "Pause", "Play", "Pause", "Play"] { tab.click(label) }
  wait(1100ms)
  expect counter(tab) == "Take 1, beat 7"
}

fn has_mark(tab: BrowserTab, selector: Str) -> Bool { tab.count(css("#roll {selector}")) == 1 }

test "the roll shows the notes that were heard, the toss, and what's coming" {
  tab = open_tab("/")
  step(tab, 4)
  expect tab.count(css(".heard .played")) == 3
  expect has_mark(tab, ".heard .played.ink-blue[x='7'][y='11']")
  expect has_mark(tab, ".heard .played.ink-yellow[x='19'][y='31']")
  expect has_mark(tab, ".heard .played.ink-orange[x='43'][y='41']")
  expect has_mark(tab, ".heard .tossed.ink-blue[cx='54']")

  // The tossed blue is three tiles ahead, and red is the tile after it.
  expect has_mark(tab, ".coming .played.ink-blue[x='79']")
  expect has_mark(tab, ".coming .played.ink-red[x='91']")
}

test "the slider's track gives each take its share, and marks the loop" {
  tab = open_tab("/")
  tab.click("Skip ahead")
  tab.click("Swallow red")
  step(tab, 9)

  // The takes have 190 floors and 10, and the last 32 of the first take's are its loop.
  track = tab.bounding_box(css(".takes"))
  for (selector, start, floors) in [(".looping", 158.0, 32.0), (".stretch.current", 190.0, 10.0)] {
    box = tab.bounding_box(css(selector))
    expect ((box.x - track.x) / track.width * 200.0).round() == start
    expect (box.width / track.width * 200.0).round() == floors
  }
}

test "Step back undoes a change that was made after a rewind" {
  tab = open_tab("/")
  tab.click("Skip ahead")
  enter(tab, "Carousel")
  tab.type("Rewind", "20")
  tab.click("Clear all notes")
  tab.click("Step back")
  expect counter(tab) == "Take 1, beat 20" and vacuum(tab) == "column 8, row 3, heading west."
  expect sum(tab) == "7 in here + 29 on the floor = 36 notes"
  tab.press_in("Rewind", "end")
  expect counter(tab) == "Take 3, beat 0"
}

type Whereabouts = after_a_rewind | at_the_loop | on_a_later_lap | in_a_later_take
type Change = stroke | habit | cat_rule | scatter | preset | surprise | link

test "Step back returns to what was showing, wherever that was and whatever changed it" {
  set_time_limit(120s)
  tab = open_tab("/")
  tab.click("Skip ahead")
  enter(tab, "Carousel")
  step(tab, 3)
  match each(Whereabouts.all) {
    :after_a_rewind => tab.type("Rewind", "20")
    :at_the_loop => tab.type("Rewind", "157")
    :on_a_later_lap => {
      tab.type("Rewind", "189")
      step(tab, 2)
    }
    :in_a_later_take => tab.click("Step back")
  }

  before = scene(tab)
  for made, change in Change.all {
    match change {
      :stroke => tab.press_in(css("#room"), "enter")
      :habit => tab.type("Turn at red", "turn around")
      :cat_rule => tab.type("When the cat paws", "after a bump")
      :scatter => tab.click("Scatter new notes")
      :preset => enter(tab, "Insomnia")
      :surprise => enter(tab, "Surprise me")
      :link => tab.visit(empty_room)
    }

    expect counter(tab) == "Take {made + 3}, beat 0"
    tab.click("Step back")
    expect scene(tab) == before
  }
}

test "the first floor is still on the tape after sixty more takes, and so is each of those" {
  set_time_limit(120s)
  tab = open_tab("/")
  first = scene(tab)
  for _ in 0..60 { tab.click("Scatter new notes") }
  expect counter(tab) == "Take 61, beat 0" and tab.attribute("Rewind", "max") == "60"
  tab.press_in("Rewind", "home")
  expect counter(tab) == "Take 1, beat 0" and scene(tab) == first
}

test "a finger gets back to a short take on a long tape, after a reload too" {
  set_time_limit(120s)
  tab = open_phone()
  tap_slowly(tab, ["Skip ahead"])
  tap_tile(tab, 2, 1)
  tap_slowly(tab, ["Step back", "Rooms", "Insomnia", "Skip ahead", "Skip ahead"])
  for _ in 0..2 {
    expect counter(tab) == "Take 3, beat 4,000"
    tap_take(tab, 2)
    expect counter(tab) == "Take 2, beat 0" and tab.is_visible(role(:button, "Play"))
    expect sum(tab).ends_with("= 37 notes") and drawn_row(tab, 1).starts_with("br")
    tap_slowly(tab, ["Step back"])
    expect counter(tab) == "Take 1, beat 157"
    tap_take(tab, 3)
    expect counter(tab) == "Take 3, beat 0" and tab.count(css(".stretch")) == 3
    tab.press_in("Rewind", "end")
    expect counter(tab) == "Take 3, beat 4,000"
    tab.reload()
  }
}

fn stored_takes(tab: BrowserTab) -> List<Entry> {
  kept = snapshot.read(tab.stored(:session, snapshot.key) else "") else panic("the tape is kept")
  kept.outline.takes
}

type Length = one_floor | two_floors | looping | thousands

test "whatever is round it on the tape, a finger reaches a take's floors, and changes none" {
  set_time_limit(120s)
  tab = open_phone()
  first = each(0..Length.all.size)

  // Each take's first floors, as they were drawn when it was made.
  var takes: List<List<List<Text>>> = [[scene(tab)]]
  for offset in 0..Length.all.size {
    length = Length.all[(first + offset) % Length.all.size]
    match length {
      :one_floor | :two_floors => tab.click("Scatter new notes")
      :looping => enter(tab, "Threadbare")
      :thousands => enter(tab, "Insomnia")
    }

    var floors: List<List<Text>> = [scene(tab)]
    if length != :one_floor {
      step(tab, 1)
      floors.push(scene(tab))
    }

    if length is :looping | :thousands { tab.click("Skip ahead") }
    takes.push(floors)
  }

  before = stored_takes(tab)
  for index, floors in reverse takes {
    tap_take(tab, index + 1)
    for number, floor in floors {
      if number > 0 { tap_slowly(tab, ["Step forward"]) }
      expect scene(tab) == floor
    }
  }

  expect stored_takes(tab) == before
}

test "any of sixty takes can be chosen by touch during play, and none is cut off" {
  set_time_limit(120s)
  tab = open_phone()
  for _ in 0..59 { tab.click("Swallow red") }
  for number in [1, 30, 60] {
    tap_slowly(tab, ["Play", "Choose a take"])
    list = tab.bounding_box(css(".floating-panel", showing: "Take 30"))
    expect list.x >= 0.0 and list.x + list.width <= 390.0
    expect list.y >= 0.0 and list.y + list.height <= 800.0
    tap_slowly(tab, [role(:option, "Take {number}")])
    expect counter(tab) == "Take {number}, beat 0" and tab.is_visible(role(:button, "Play"))
    expect not tab.overflows_horizontally(css("html, .panel, .take-choice"))
  }

  expect tab.count(css(".stretch")) == 60
}

test "the keys choose a take by moving to it or by typing its name, which picks no tool" {
  tab = open_tab("/")
  for _ in 0..11 { tab.click("Swallow red") }
  for (keys, number) in [("up", 11), ("home", 1), ("t a k e space 1 2", 12)] {
    tab.press_in("Choose a take", "space")
    for key in keys.words() { tab.press(key) }
    tab.press("enter")
    wait(1s)
    expect counter(tab) == "Take {number}, beat 0"
  }

  expect tab.name_of(css("[aria-pressed=true]")) == "Place red notes"
}

test "no take can be chosen during the song, and afterwards the current one can" {
  tab = open_tab("/")
  skip_and_keep(tab)
  for label in ["Add to song: Groove 1", "Play song"] { tab.click(label) }
  wait(1s)
  expect tab.is_disabled("Choose a take")
  tab.click(css("#play"))
  expect counter(tab) == "Take 1, beat 157"
  tab.click("Choose a take")
  tab.click(role(:option, "Take 1"))
  expect counter(tab) == "Take 1, beat 0" and tab.count(css(".stretch")) == 1
}

test "Help says how to choose a take" {
  tab = open_tab("/")
  tab.click("Help")
  expect tab.has_text(css(".help"), "Press the counter to choose any take by its number")
}
