import test_tabs { css, open_tab, wait }
import ./ear { Ear }
import ./reading { drawn_row, vacuum }

with test_tabs, Speaker = Ear {}

test "the page opens on the kitchen, and waits to be played" {
  tab = open_tab("/")
  wait(2s)
  expect vacuum(tab) == "column 2, row 5, heading east."
  expect drawn_row(tab, 0) == "b.....v..gP." and drawn_row(tab, 7) == "rP.by.y..v.."
  expect tab.count(css(".piece .note")) == 36
}

test "playing swallows notes, until the cat wakes and throws one ahead" {
  tab = open_tab("/")
  expect drawn_row(tab, 4) == "v.by.ooo.ry." and tab.count(css(".asleep")) == 1
  tab.click("Play")
  wait(850ms)
  tab.click("Pause")
  wait(2s)

  // Four beats swallow blue, yellow and orange, and blue is the highest of those.
  expect vacuum(tab) == "column 6, row 5, heading east."
  expect drawn_row(tab, 4) == "v.....oobry." and tab.count(css(".asleep")) == 0
}
