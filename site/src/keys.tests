import test_tabs { css, open_tab, role, wait }
import ./ear { Ear }
import ./reading { counter }
import ./speaker { Speaker }

with test_tabs, Speaker = Ear {}

test "Space plays and pauses, once however long it's held" {
  tab = open_tab("/")
  if each(false, true) { tab.focus(css("#room")) }
  tab.key_down("space")
  tab.key_repeat("space")
  tab.key_up("space")
  expect tab.is_visible("Pause")
  tab.press("space")
  expect tab.is_visible("Play")
}

test "Space still works a switch that has the focus" {
  tab = open_tab("/")
  tab.press_in("Swallow red", "space")
  expect tab.is_checked("Swallow red") and tab.is_visible("Play")
}

test "keys step, pick a tool and open the help" {
  tab = open_tab("/")
  for key in [".", ".", ",", "5"] { tab.press(key) }
  expect counter(tab) == "Take 1, beat 1"
  expect tab.name_of(css("[aria-pressed=true]")) == "Place blue notes"
  tab.press("?")
  expect tab.is_visible(role(:dialog))
  tab.click("Close")
  expect not tab.is_visible(role(:dialog))
}

test "Space plays from where the slider was left" {
  tab = open_tab("/")
  for _ in 0..3 { tab.press(".") }
  tab.press_in("Rewind", "home")
  tab.press("space")
  expect tab.is_visible("Pause") and counter(tab) == "Take 1, beat 1"
}

test "wherever Tab stops, Space plays, unless it works the control that's there" {
  set_time_limit(120s)
  tab = open_tab("/")
  var stops = 0
  loop {
    tab.press("tab")
    if tab.count(css(":focus:is(button, select, [role=switch])")) == 0 {
      tab.press("space")
      expect tab.is_visible("Pause")
      tab.press("space")
      expect tab.is_visible("Play")
      stops += 1
    }

    if tab.is_focused("Which way the cat paws") { break }
  }

  // There are at least the room, the slider and the table of habits.
  expect stops >= 3
}

test "Space doesn't play when it works a button, a choice or a switch" {
  tab = open_tab("/")
  tab.press_in(each("Erase", "Turn at red", "Swallow red"), "space")
  expect tab.is_visible("Play")
}

test "Tab brings up every tip that a mouse can" {
  set_time_limit(120s)
  tab = open_tab("/")

  // This enables Step back.
  tab.press(".")
  var shown = 0
  while not tab.is_focused("Which way the cat paws") {
    tab.press("tab")
    if tab.count(css("[data-tip]:focus")) == 0 { continue }
    wait(1s)
    expect tab.texts(role(:tooltip)).first() == tab.attribute(css(":focus"), "data-tip")
    shown += 1
  }

  expect shown == tab.count(css("[data-tip], [title]"))
}
