import test_tabs { css, open_tab, role, wait }
import ./driving { link_to, step }
import ./ear { Ear }
import ./reading { sum }
import ./room { Bin, Room, Tile }
import ./speaker { Speaker }

with test_tabs, Speaker = Ear {}

test "the bin lists its notes in order, and each color is tallied" {
  tab = open_tab("/")
  step(tab, 2)
  expect tab.texts(css(".bin .sr-only")) == ["Blue", "Yellow"]
  expect sum(tab) == "2 in here + 34 on the floor = 36 notes"
  expect tab.texts(css(".tally li"))
    == ["Red 0+6", "Orange 0+6", "Yellow 1+5", "Green 0+6", "Blue 1+5", "Violet 0+6"]
}

test "the notes that are drawn add up to the same collection on every beat" {
  set_time_limit(120s)
  tab = open_tab("/")
  for _ in 0..30 {
    step(tab, 1)
    for color in Color.all {
      expect tab.count(css(":is(.piece, .bin) .ink-{color.name}")) == 6
    }
  }
}

test "the keyboard can find out what the bin's order and the tally mean" {
  tab = open_tab("/")
  tab.focus("Skip ahead")
  for tip in [
    "The oldest note is on the left. A full bin swallows nothing.",
    "In the bin + on the floor",
  ] {
    tab.press("tab")
    wait(1s)
    expect tab.texts(role(:tooltip)) == [tip]
  }
}

test "a full bin is counted" {
  tab = open_tab("/")
  step(tab, 21)
  expect sum(tab) == "8 in here + 28 on the floor = 36 notes"
}

fn expect_whole_tally(room: Room) {
  var in_bin = [0; 6], on_floor = [0; 6]
  for color in room.bin { in_bin[Int(color)] += 1 }
  for tile in room.floor {
    if tile is :note(color) { on_floor[Int(color)] += 1 }
  }

  tab = open_tab(link_to(room))
  total = in_bin.sum() + on_floor.sum()
  noun = if total == 1 { "note" } else { "notes" }
  expect sum(tab) == "{in_bin.sum()} in here + {on_floor.sum()} on the floor = {total} {noun}"
  expect tab.texts(css(".bin .sr-only")) == room.bin.map(color => copy color.label)
  expect tab.texts(css(".tally li"))
    == Color.all.map(color => "{color.label} {in_bin[Int(color)]}+{on_floor[Int(color)]}")
}

test "the tally shows the whole collection, with a bin of any size and a bare or a covered floor" {
  bin: Bin = List.filled(each(0..=bin_capacity), Color.violet)
  floor = [each(Tile.bare, Tile.note(:violet)); 96]
  expect_whole_tally(Room { position: 0, heading: :east, bin, floor })
}

test "the tally shows the whole collection of any room" (drawn: Room) {
  // A link that has the vacuum in a plant is refused.
  var room = drawn
  if room.is_in_plant() { room.floor[room.position] = :bare }
  expect_whole_tally(room)
}
