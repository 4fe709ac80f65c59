import test_tabs { open_tab }
import ./reading { drawn_row, step }

test "the cat does what her sentence says" with test_tabs {
  tab = open_tab("/")
  tab.type("Notes that wake the cat", "2 notes")
  tab.type("When the cat paws", "in a silence")
  tab.type("Which note the cat paws", "newest")
  tab.type("How far the cat paws", "1 tile")
  tab.type("Which way the cat paws", "to the right")

  // The vacuum swallows blue and yellow, and then comes to a bare tile.
  step(tab, 2)
  expect drawn_row(tab, 5) == "...o.....g.g"
  step(tab, 1)
  expect drawn_row(tab, 5) == "...oy....g.g"
}
