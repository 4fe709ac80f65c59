import test_tabs { open_tab }
import ./ear { Ear }
import ./reading { drawn_row, step }
import ./speaker { Speaker }

test "the cat does what her sentence says" with test_tabs, Speaker = Ear {} {
  tab = open_tab("/")
  tab.type("Notes that wake the cat", "2 notes")
  tab.type("When the cat paws", "in a silence")
  tab.type("Which note the cat paws", "newest")
  tab.type("How far the cat paws", "1 tile")
  tab.type("Which way the cat paws", "to the right")

  // The vacuum swallows blue and yellow, and then comes to a bare tile.
  step(tab, 2)
  expect drawn_row(tab, 5) == "...o.....g.g"
  step(tab, 1)
  expect drawn_row(tab, 5) == "...oy....g.g"
}
