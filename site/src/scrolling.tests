import test_tabs { BrowserTab, css, wait }
import ./ear { Ear }
import ./pressing { Point, Pointer, middle_of, open_phone, press_along }
import ./reading { counter, set_sound }
import ./score { Scale }
import ./speaker { Speaker }

with test_tabs, Speaker = Ear {}

// The song's beats last a second, so it doesn't move on between two presses.
fn phone_with_song() -> BrowserTab {
  tab = open_phone()
  tab.click("Skip ahead")
  for scale in Scale.all {
    set_sound(tab, "Scale", scale.label)
    tab.click("Keep")
  }

  tab.click("Add to song: Groove 1")
  set_sound(tab, "Speed", "60")
  wait(1m)
  tab
}

// Scrolls the button as near to this height on the screen as it will go, and gives its middle.
fn scroll_to_height(tab: BrowserTab, label: Str, y: F64) -> Point {
  page = tab.bounding_box(css("html"))
  tab.point_at(css("html"), 2.0, 400.0 - page.y)
  tab.scroll_by(css("html"), 0.0, middle_of(tab.bounding_box(label)).y - y)
  wait(1s)
  middle_of(tab.bounding_box(label))
}

// All that a press could change: what's shown, where the focus is, and how far it's scrolled.
fn state(tab: BrowserTab) -> (Text, Text, F64) {
  (tab.screen(), tab.name_of(css(":focus")), tab.bounding_box(css("html")).y)
}

test "after a button that scrolls, a second press there does nothing, whatever has come under it" {
  set_time_limit(120s)
  tab = phone_with_song()
  pointer = each(Pointer.all)
  for label in ["Songbook", "Open Groove 1", "Play song"] {
    for y in [30.0, 200.0, 330.0, 480.0, 540.0, 770.0] {
      spot = scroll_to_height(tab, label, y)
      press_along(tab, pointer, [spot])
      wait(450ms)
      before = state(tab)

      // No finger comes down twice on the very same pixel.
      press_along(tab, pointer, [Point { x: spot.x + 6.0, y: spot.y - 6.0 }])
      expect state(tab) == before
      if label == "Play song" {
        expect counter(tab).starts_with("Part 1")
        tab.press("space")
      }
    }
  }
}
