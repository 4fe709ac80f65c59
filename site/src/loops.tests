import test_tabs { css, open_tab, wait }
import ./ear { Ear }
import ./reading { counter, step, verdict }
import ./speaker { Speaker }

with test_tabs, Speaker = Ear {}

const kitchen_groove = "In a groove of 32 beats Floor, bin, position and heading all repeat from beat 157. Each lap plays 21 notes."

test "the groove is announced on the beat that the room repeats, and no sooner" {
  set_time_limit(120s)
  tab = open_tab("/")
  tab.click("Play")
  wait(250ms * 187 + 100ms)
  expect counter(tab) == "Take 1, beat 188"
  expect verdict(tab) == "Still wandering The room hasn't repeated yet."
  expect tab.count(css(".lap, .looping")) == 0
  step(tab, 1)
  expect verdict(tab) == kitchen_groove
  expect tab.count(css(".lap, .looping")) == 2

  // The counter goes on, while the slider goes round again.
  step(tab, 1)
  expect counter(tab) == "Take 1, beat 190" and tab.value("Rewind") == "158"
}

test "skipping finds the groove, which can be rewound out of and played again" {
  tab = open_tab("/")
  tab.click("Skip ahead")
  expect counter(tab) == "Take 1, beat 157" and tab.value("Rewind") == "157"
  expect verdict(tab) == kitchen_groove
  lap = (tab.attribute(css(".lap"), "points") else "").split(' ').list()
  expect lap.size == 32 and lap[0] == "330,30" and lap[31] == "270,30"
  tab.type("Rewind", "156")
  expect verdict(tab) == "Still wandering This take settles at beat 157."
  tab.click("1 groove")
  tab.click("Take 1: 21 notes in 32 beats")
  expect counter(tab) == "Take 1, beat 158" and tab.is_visible("Pause")
}

test "the dotted path shows the left turn at red" {
  tab = open_tab("/")
  step(tab, 1)
  expect tab.attribute(css(".ahead"), "points")
    == "150,270 210,270 270,270 330,270 390,270 450,270 510,270 570,270 570,210"
}
