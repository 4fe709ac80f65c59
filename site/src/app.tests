import test_tabs { css, open_tab, wait }
import ./ear { Ear }
import ./reading { drawn_row, step, vacuum }

with test_tabs, Speaker = Ear {}

test "the page opens on the kitchen, and waits to be played" {
  tab = open_tab("/")
  wait(2s)
  expect vacuum(tab) == "column 2, row 5, heading east."
  expect drawn_row(tab, 0) == "b.....v..gP." and drawn_row(tab, 7) == "rP.by.y..v.."
  expect tab.count(css(".piece .note")) == 36
  expect tab.is_visible("Press Play, then draw on the floor")
  tab.click("Play")
  expect not tab.is_visible("Press Play, then draw on the floor")
}

test "playing swallows notes, until the cat wakes and throws one ahead" {
  tab = open_tab("/")
  expect drawn_row(tab, 4) == "v.by.ooo.ry." and tab.count(css(".asleep")) == 1
  tab.click("Play")
  wait(850ms)
  tab.click("Pause")
  wait(2s)

  // Four beats swallow blue, yellow and orange, and blue is the highest of those.
  expect vacuum(tab) == "column 6, row 5, heading east."
  expect drawn_row(tab, 4) == "v.....oobry." and tab.count(css(".asleep")) == 0
}

test "the vacuum, the swallowed note and the tossed one are drawn on their own tiles" {
  tab = open_tab("/")
  step(tab, 4)
  expect tab.attribute(css(".rider"), "style")?.contains("330px 270px") == true
  expect tab.attribute(css(".rider .nose"), "transform") == "rotate(90)"
  expect tab.count(css("[transform='translate(330 270)'] .gulp .ink-orange")) == 1
  expect tab.count(css("[transform='translate(510 270)'] .landing .ink-blue")) == 1
  expect tab.count(css(".bulb.lit.ink-orange")) == 3 and tab.count(css(".bulb.lit")) == 3
}

test "the page fits a phone, a tablet and a small laptop" {
  tab = open_tab("/")
  tab.click("Skip ahead")
  for width in [340, 700, 1000] {
    tab.resize(width, 700)
    expect not tab.overflows_horizontally(css("html, .panel"))
  }
}

test "random use never breaks the page" {
  set_time_limit(120s)
  open_tab("/").run_random_steps(40)
}
