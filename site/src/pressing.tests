// Helpers that press the page at a point of the screen, whatever is there, for the page tests.
import test_tabs { BoundingBox, BrowserTab, css, open_blank_tab, role, wait }

// In pixels, from the window's top left corner.
pub data Point { x: F64, y: F64 }

pub type Pointer = finger | mouse

pub fn open_touch_screen(width: Int, height: Int) -> BrowserTab {
  tab = open_blank_tab()
  tab.add_touch_screen()
  tab.resize(width, height)
  tab.visit("/")
  tab
}

pub fn open_phone() -> BrowserTab { open_touch_screen(390, 800) }

pub fn middle_of(box: BoundingBox) -> Point {
  Point { x: box.x + box.width / 2.0, y: box.y + box.height / 2.0 }
}

// Columns and rows count from 1, as they do on the page.
pub fn tile_at(tab: BrowserTab, column: Int, row: Int) -> Point {
  room = tab.bounding_box(css("#room"))
  side = room.width / 12.0
  Point {
    x: room.x + (F64(column) - 0.5) * side,
    y: room.y + room.height - (8.5 - F64(row)) * side,
  }
}

// Presses at the first point, drags through any others, and lets go.
pub fn press_along(tab: BrowserTab, pointer: Pointer, points: [Point]) {
  for index, point in points {
    page = tab.bounding_box(css("html"))
    (x, y) = (point.x - page.x, point.y - page.y)
    if pointer == :mouse {
      tab.point_at(css("html"), x, y)
      if index == 0 { tab.pointer_down() }
    } else if index == 0 {
      tab.finger_down(css("html"), x, y)
    } else {
      tab.finger_move(css("html"), x, y)
    }
  }

  if pointer == :mouse { tab.pointer_up() } else { tab.finger_up() }
}

pub fn tap_tile(tab: BrowserTab, column: Int, row: Int) {
  press_along(tab, :finger, [tile_at(tab, column, row)])
}

// Leaves a second after each tap, so that no two are taken for a double one.
pub fn tap_slowly(tab: BrowserTab, targets: [Str]) {
  for target in targets {
    tab.tap(target)
    wait(1s)
  }
}

pub fn tap_take(tab: BrowserTab, number: Int) {
  tap_slowly(tab, ["Choose a take", role(:option, "Take {number}")])
}
