import test_tabs { BoundingBox, BrowserTab, css, open_tab, wait }
import ./driving { step }
import ./ear { Ear }
import ./pressing { Point, open_touch_screen, press_along, tap_tile, tile_at }
import ./reading {
  counter, drawn_row, kept_sizes, notices, on_tile, song_length, sum, vacuum, verdict,
}

with test_tabs, Speaker = Ear {}

test "the page opens on the kitchen, and waits to be played" {
  tab = open_tab("/")
  wait(2s)
  expect vacuum(tab) == "column 2, row 5, heading east."
  expect drawn_row(tab, 1) == "b.....v..gP." and drawn_row(tab, 8) == "rP.by.y..v.."
  expect tab.count(css(".piece .note")) == 36
  expect tab.is_visible("Press Play, then draw on the floor")
  tab.click("Play")
  expect not tab.is_visible("Press Play, then draw on the floor")
}

test "playing swallows notes, until the cat wakes and throws one ahead" {
  tab = open_tab("/")
  expect drawn_row(tab, 5) == "v.by.ooo.ry." and tab.count(css(".asleep")) == 1
  tab.click("Play")
  wait(850ms)
  tab.click("Pause")
  wait(2s)

  // Four beats swallow blue, yellow and orange, and blue is the highest of those.
  expect vacuum(tab) == "column 6, row 5, heading east."
  expect drawn_row(tab, 5) == "v.....oobry." and tab.count(css(".asleep")) == 0
}

test "the vacuum, the swallowed note and the tossed one are drawn on their own tiles" {
  tab = open_tab("/")
  step(tab, 4)
  expect tab.attribute(css(".rider"), "style")?.contains("330px 270px") == true
  expect tab.attribute(css(".rider .nose"), "transform") == "rotate(90)"
  expect tab.count(css("{on_tile(6, 5)} .gulp .ink-orange")) == 1
  expect tab.count(css("{on_tile(9, 5)} .landing .ink-blue")) == 1
  expect tab.count(css(".bulb.lit.ink-orange")) == 3 and tab.count(css(".bulb.lit")) == 3
}

test "the page fits a phone, a tablet and a small laptop" {
  tab = open_tab("/")
  tab.click("Skip ahead")
  for width in [340, 700, 1000] {
    tab.resize(width, 700)
    expect not tab.overflows_horizontally(css("html, .panel"))
  }
}

fn is_in_view(tab: BrowserTab, target: Str, width: Int, height: Int) -> Bool {
  box = tab.bounding_box(target)
  box.x >= 0.0
    and box.x + box.width <= F64(width)
    and box.y >= 0.0
    and box.y + box.height <= F64(height)
}

// A finger's width to the right of the floor, from near the bottom of the screen to its middle.
fn swipe_up_beside(tab: BrowserTab, room: BoundingBox, height: Int) {
  x = room.x + room.width + 40.0
  press_along(tab, :finger, [Point { x, y: F64(height - 20) }, Point { x, y: F64(height / 2) }])
}

test "held sideways, a phone shows the floor and Play, draws on the floor, and swipes beside it" {
  set_time_limit(120s)
  (width, height) = each((844, 340), (667, 375))
  tab = open_touch_screen(width, height)
  room = tab.bounding_box(css("#room"))
  expect is_in_view(tab, css("#room"), width, height) and room.width / 12.0 >= 24.0
  expect is_in_view(tab, css("#play"), width, height)
  tap_tile(tab, 2, 1)
  expect drawn_row(tab, 1) == "br....v..gP." and sum(tab).ends_with("= 37 notes")
  press_along(tab, :finger, [tile_at(tab, 3, 2), tile_at(tab, 3, 1)])
  expect counter(tab) == "Take 3, beat 0" and sum(tab).ends_with("= 39 notes")
  expect tab.bounding_box(css("#room")) == room

  // Swipes alone bring each part of the page into view.
  var unseen: List<Text> = [
    css(".toolbox"), "Rewind", "Turn at red", "Turn at violet", "When the cat paws",
    css("#songbook"),
  ]
  for _ in 0..12 {
    unseen.retain(target => not is_in_view(tab, target, width, height))
    swipe_up_beside(tab, room, height)
  }

  expect unseen.is_empty() and counter(tab) == "Take 3, beat 0"
  expect not tab.overflows_horizontally(css("html, .panel"))
}

test "on any phone that's held sideways, the floor and Play are in view, with room left to swipe" {
  set_time_limit(120s)
  tab = open_touch_screen(390, 800)

  // These are whole screens. A browser's bars take up to 50 px of their height.
  for (width, screen) in [(640, 360), (667, 375), (800, 360), (844, 390), (915, 412), (960, 440)] {
    for height in [screen, screen - 50] {
      tab.resize(width, height)
      room = tab.bounding_box(css("#room"))
      expect is_in_view(tab, css("#room"), width, height) and room.width / 12.0 >= 24.0
      expect is_in_view(tab, css("#play"), width, height)
      expect F64(width) - room.x - room.width >= 200.0
      expect not tab.overflows_horizontally(css("html, .panel"))
    }
  }
}

test "the README's example runs as shown, from the first room to song.mid" {
  set_time_limit(120s)
  tab = open_tab("/")
  expect counter(tab) == "Take 1, beat 0" and verdict(tab) == "Still wandering There's no loop yet."
  tab.click("Play")
  wait(3s)
  for label in ["Pause", "Skip ahead"] { tab.click(label) }
  expect counter(tab) == "Take 1, beat 157"
  expect verdict(tab)
    == "In a groove of 32 beats Floor, bin, position and heading all repeat from beat 157. Each lap plays 21 notes."
  tab.click("Keep")
  expect notices(tab) == ["Kept in the songbook, as “Groove 1”."]
  tab.click("Songbook")

  // The button's shield goes, and so does the notice, which lies over the song.
  wait(10s)
  expect kept_sizes(tab) == ["21 notes in 32 beats"]
  tab.click("Add to song: Groove 1")
  expect song_length(tab) == "32 beats, 0:08"
  tab.type("Laps of part 1", "2 laps")
  expect song_length(tab) == "64 beats, 0:16"
  tab.click("Play song")
  expect tab.is_visible("Playing the song") and counter(tab) == "Part 1, lap 1, beat 1"
  wait(16100ms)
  expect counter(tab) == "Take 1, beat 157"
  tab.click("Save MIDI")
  expect tab.downloads().map(file => copy file.name) == ["song.mid"]
}

test "random use never breaks the page" {
  set_time_limit(120s)
  open_tab("/").run_random_steps(40)
}
