import test_tabs { BrowserTab, css, wait }
import ./driving { set_sound }
import ./ear { Ear }
import ./pressing { Point, Pointer, middle_of, open_phone, press_along, tap_tile, tile_at }
import ./reading { counter }
import ./score { Scale }
import ./speaker { Speaker }

with test_tabs, Speaker = Ear {}

// The song's beats last a second, so it doesn't move on between two presses.
fn phone_with_song() -> BrowserTab {
  tab = open_phone()
  tab.click("Skip ahead")
  for scale in Scale.all {
    set_sound(tab, "Scale", scale.label)
    tab.click("Keep")
  }

  tab.click("Add to song: Groove 1")
  set_sound(tab, "Speed", "60")
  wait(1m)
  tab
}

// Scrolls the button as near to this height on the screen as it will go, and gives its middle.
fn scroll_to_height(tab: BrowserTab, label: Str, y: F64) -> Point {
  page = tab.bounding_box(css("html"))
  tab.point_at(css("html"), 2.0, 400.0 - page.y)
  tab.scroll_by(css("html"), 0.0, middle_of(tab.bounding_box(label)).y - y)
  wait(1s)
  middle_of(tab.bounding_box(label))
}

// All that a press could change: what's shown, where the focus is, and how far it's scrolled.
fn state(tab: BrowserTab) -> (Text, Text, F64) {
  (tab.screen(), tab.name_of(css(":focus")), tab.bounding_box(css("html")).y)
}

test "after a button that scrolls, a second press there does nothing, whatever has come under it" {
  set_time_limit(120s)
  tab = phone_with_song()
  pointer = each(Pointer.all)
  for label in ["Songbook", "Open Groove 1", "Play song"] {
    for y in [30.0, 200.0, 330.0, 480.0, 540.0, 770.0] {
      spot = scroll_to_height(tab, label, y)
      press_along(tab, pointer, [spot])
      wait(450ms)
      before = state(tab)

      // No finger comes down twice on the very same pixel.
      press_along(tab, pointer, [Point { x: spot.x + 6.0, y: spot.y - 6.0 }])
      expect state(tab) == before
      if label == "Play song" {
        expect counter(tab).starts_with("Part 1")
        tab.press("space")
      }
    }
  }
}

// Opens a groove with its button just where this tile will be once the room is back in view.
fn open_over_tile(tab: BrowserTab, column: Int, row: Int) {
  tab.click("Open Groove 1")
  wait(1s)
  tile = tile_at(tab, column, row)
  _ = scroll_to_height(tab, "Open Groove 1", tile.y)
  press_along(tab, :finger, [tile])
  expect counter(tab) == "Take 3, beat 0" and tile_at(tab, column, row) == tile
}

test "a press draws again after half a second, and at once at another spot" {
  set_time_limit(120s)
  tab = phone_with_song()
  open_over_tile(tab, 2, 4)
  (gap, column) = each((510ms, 2), (0ms, 4))
  wait(gap)
  tap_tile(tab, column, 4)
  expect counter(tab) == "Take 4, beat 0"
}

test "a second tap that's begun in time does nothing, though the finger lifts late" {
  set_time_limit(120s)
  tab = phone_with_song()
  open_over_tile(tab, 2, 4)
  wait(450ms)
  before = state(tab)
  tab.finger_down(css(".shield"), 32.0, 32.0)
  wait(200ms)
  tab.finger_up()
  expect state(tab) == before
}
