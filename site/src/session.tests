import test_tabs { BrowserTab, css, open_tab, role }
import ./ear { Ear }
import ./reading { counter, enter, step, sum, vacuum, verdict }
import ./speaker { Speaker }

with test_tabs, Speaker = Ear {}

fn grooves(tab: BrowserTab, label: Str) -> List<Text> {
  tab.click(label)
  listed = tab.texts(role(:menuitem))
  tab.press("escape")
  listed
}

test "a reload keeps both grooves, and a second tab has neither" {
  tab = open_tab("/")
  tab.click("Skip ahead")
  enter(tab, "Carousel")
  tab.click("Skip ahead")
  tab.reload()
  expect counter(tab) == "Take 2, beat 156" and tab.is_visible("Play")
  expect verdict(tab).starts_with("In a groove of 28 beats")
  expect grooves(tab, "2 grooves")
    == ["Take 1: 21 notes in 32 beats", "Take 2: 20 notes in 28 beats"]

  other = open_tab("/")
  expect counter(other) == "Take 1, beat 0"
  expect other.texts(css(".loops button")) == ["Skip ahead"]
}

test "a reload keeps a long take that hasn't settled" {
  set_time_limit(120s)
  tab = open_tab("/")
  enter(tab, "Insomnia")
  for _ in 0..5 { tab.click("Skip ahead") }
  tab.reload()
  expect counter(tab) == "Take 2, beat 10,000" and verdict(tab).starts_with("Still wandering")
  expect vacuum(tab) == "column 5, row 2, heading south."
  expect sum(tab) == "5 in here + 29 on the floor = 34 notes"
}

test "after a reload, Step back still undoes a change that was made on a later lap" {
  set_time_limit(120s)
  tab = open_tab("/")
  tab.click("Skip ahead")
  step(tab, 40)
  tab.click("Clear all notes")
  tab.reload()
  tab.click("Step back")
  expect counter(tab) == "Take 1, beat 197" and vacuum(tab) == "column 8, row 3, heading southwest."
  expect sum(tab) == "8 in here + 28 on the floor = 36 notes"
  step(tab, 1)
  expect counter(tab) == "Take 1, beat 198"
}
