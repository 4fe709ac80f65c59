import test_tabs { css, open_tab, role }
import ./ear { Ear }
import ./pressing { open_phone, press_along, tap_slowly, tap_tile, tile_at }
import ./reading { counter, sum, verdict }
import ./speaker { Speaker }

with test_tabs, Speaker = Ear {}

const sound_settings = role(:dialog, "Sound settings")

test "the tap that closes Sound leaves the groove to be kept, and the next one draws" {
  set_time_limit(120s)
  tab = open_phone()
  tap_slowly(tab, ["Skip ahead", "Sound"])
  tab.type("Scale", "Catnap")
  expect tab.is_visible(sound_settings)
  tap_tile(tab, 12, 4)
  expect not tab.is_visible(sound_settings)
  expect counter(tab) == "Take 1, beat 157" and sum(tab).ends_with("= 36 notes")
  expect verdict(tab).starts_with("In a groove of 32 beats")
  tap_slowly(tab, ["Keep"])
  expect tab.texts(css("#songbook .about")) == ["Groove 1 21 notes in 32 beats Catnap, Kalimba"]
  tap_tile(tab, 12, 4)
  expect counter(tab) == "Take 2, beat 0" and sum(tab).ends_with("= 37 notes")
}

test "the drag that closes Sound erases nothing" {
  tab = open_tab("/")
  tab.resize(1300, 850)
  for label in ["Erase", "Sound"] { tab.click(label) }
  press_along(tab, :mouse, [tile_at(tab, 1, 1), tile_at(tab, 1, 4)])
  expect not tab.is_visible(sound_settings)
  expect counter(tab) == "Take 1, beat 0" and sum(tab).ends_with("= 36 notes")
}
