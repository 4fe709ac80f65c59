import test_tabs { css, open_tab, role, wait }
import ./ear { Ear }
import ./pressing { Pointer, middle_of, open_phone, press_along, tap_slowly, tap_tile, tile_at }
import ./reading { counter, sum, verdict }
import ./speaker { Speaker }

with test_tabs, Speaker = Ear {}

const sound_settings = role(:dialog, "Sound settings")

test "the tap that closes Sound leaves the groove to be kept, and the next one draws" {
  set_time_limit(120s)
  tab = open_phone()
  tap_slowly(tab, ["Skip ahead", "Sound"])
  tab.type("Scale", "Catnap")
  expect tab.is_visible(sound_settings)
  tap_tile(tab, 12, 4)
  expect not tab.is_visible(sound_settings)
  expect counter(tab) == "Take 1, beat 157" and sum(tab).ends_with("= 36 notes")
  expect verdict(tab).starts_with("In a groove of 32 beats")
  tap_slowly(tab, ["Keep"])
  expect tab.texts(css("#songbook .about")) == ["Groove 1 21 notes in 32 beats Catnap, Kalimba"]
  tap_tile(tab, 12, 4)
  expect counter(tab) == "Take 2, beat 0" and sum(tab).ends_with("= 37 notes")
}

test "the drag that closes Sound erases nothing" {
  tab = open_tab("/")
  tab.resize(1300, 850)
  for label in ["Erase", "Sound"] { tab.click(label) }
  press_along(tab, :mouse, [tile_at(tab, 1, 1), tile_at(tab, 1, 4)])
  expect not tab.is_visible(sound_settings)
  expect counter(tab) == "Take 1, beat 0" and sum(tab).ends_with("= 36 notes")
}

test "the swipe that closes Sound doesn't scroll the page either" {
  tab = open_phone()
  tap_slowly(tab, ["Sound"])
  room = tab.bounding_box(css("#room"))
  press_along(tab, :finger, [tile_at(tab, 12, 8), tile_at(tab, 12, 2)])
  expect not tab.is_visible(sound_settings)
  expect counter(tab) == "Take 1, beat 0" and tab.bounding_box(css("#room")) == room
}

// The menus are found on the page, so one that's added later is tried too.
test "whichever menu is open, a press on the floor changes nothing in the room" {
  set_time_limit(120s)
  tab = open_tab("/")
  tab.resize(1300, 850)
  tab.click("Skip ahead")
  (pointer, is_drag) = (each(Pointer.all), each(false, true))
  tools = ["Place green notes", "Place plants", "Erase", "Move and aim the vacuum"]
  stroke = [tile_at(tab, 1, 1), tile_at(tab, 1, 3)][..if is_drag { 2 } else { 1 }]
  open_menu = css("[aria-expanded=true], select:open")
  for index, opener in tab.bounding_boxes(css("[aria-expanded], select")) {
    tab.click(tools[index % tools.size])
    press_along(tab, pointer, [middle_of(opener)])
    wait(1s)
    expect tab.count(open_menu) == 1
    press_along(tab, pointer, stroke)
    wait(1s)
    expect counter(tab) == "Take 1, beat 157"

    // Most menus take a finger's drag for a scroll, and stay open.
    if pointer == :finger and is_drag { tab.press("escape") }
    expect tab.count(open_menu) == 0
  }

  // With no menu open, the same press does change the room.
  press_along(tab, pointer, stroke)
  expect counter(tab) == "Take 2, beat 0"
}
