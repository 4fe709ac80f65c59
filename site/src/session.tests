import test_tabs { BrowserTab, css, open_tab, role, wait }
import ./ear { Ear }
import ./reading { counter, empty_room, enter, step, sum, vacuum, verdict }
import ./speaker { Speaker }

with test_tabs, Speaker = Ear {}

fn grooves(tab: BrowserTab, label: Str) -> List<Text> {
  tab.click(label)
  listed = tab.texts(role(:menuitem))
  tab.press("escape")
  listed
}

test "a reload keeps both grooves, and a second tab has neither" {
  tab = open_tab("/")
  tab.click("Skip ahead")
  enter(tab, "Carousel")
  tab.click("Skip ahead")
  tab.reload()
  expect counter(tab) == "Take 2, beat 156" and tab.is_visible("Play")
  expect verdict(tab).starts_with("In a groove of 28 beats")
  expect grooves(tab, "2 grooves")
    == ["Take 1: 21 notes in 32 beats", "Take 2: 20 notes in 28 beats"]

  other = open_tab("/")
  expect counter(other) == "Take 1, beat 0"
  expect other.texts(css(".loops button")) == ["Skip ahead"]
}

test "a reload keeps a long take that hasn't settled" {
  set_time_limit(120s)
  tab = open_tab("/")
  enter(tab, "Insomnia")
  for _ in 0..5 { tab.click("Skip ahead") }
  tab.reload()
  expect counter(tab) == "Take 2, beat 10,000" and verdict(tab).starts_with("Still wandering")
  expect vacuum(tab) == "column 5, row 2, heading south."
  expect sum(tab) == "5 in here + 29 on the floor = 34 notes"
}

test "after a reload, Step back still undoes a change that was made on a later lap" {
  set_time_limit(120s)
  tab = open_tab("/")
  tab.click("Skip ahead")
  step(tab, 40)
  tab.click("Clear all notes")
  tab.reload()
  tab.click("Step back")
  expect counter(tab) == "Take 1, beat 197" and vacuum(tab) == "column 8, row 3, heading southwest."
  expect sum(tab) == "8 in here + 28 on the floor = 36 notes"
  step(tab, 1)
  expect counter(tab) == "Take 1, beat 198"
}

type Doing =
  | draw
  | flip_habit
  | enter_preset
  | paste_link
  | step_on
  | step_back
  | skip_ahead
  | rewind(u8)
  | retune
  | pause_a_while
  | reload

type Doings = List<Doing> where it.size <= 8

fn last_place(tab: BrowserTab) -> Int {
  (tab.attribute("Rewind", "max") else "").to_int() else panic("the slider has a range")
}

fn carry_out(tab: BrowserTab, doing: Doing) {
  match doing {
    :draw => tab.press_in(css("#room"), "enter")
    :flip_habit => tab.click("Swallow red")
    :enter_preset => enter(tab, "Carousel")
    :paste_link => {
      // Pasting the address that's there already does nothing, so this waits for it to be current.
      wait(1s)
      tab.visit(empty_room)
    }
    :step_on => step(tab, 1)
    :step_back => tab.press(",")
    :skip_ahead => if tab.is_visible("Skip ahead") { tab.click("Skip ahead") }
    :rewind(share) => tab.type("Rewind", "{last_place(tab) * share / 255}")
    :retune => {
      tab.click("Sound")
      tab.type("Scale", "Teahouse")
      tab.type("Instrument", "Robot")
      tab.type("Speed", "120")
      tab.press("escape")
    }
    :pause_a_while => wait(1s)
    :reload => tab.reload()
  }
}

// Share's link has the take's first room, its habits and the sound, and those decide every beat.
fn showing(tab: BrowserTab) -> List<Text> {
  tab.click("Share")
  [counter(tab), vacuum(tab), sum(tab), verdict(tab), tab.value("Rewind"), "{last_place(tab)}"]
    + tab.texts(css(".loops button"))
    + [(tab.copied() else "").cut('#').1 else ""]
}

test "a tab that's reloaded at any moment can't be told from one that isn't" (doings: Doings) {
  set_time_limit(120s)
  tab = open_tab("/")
  twin = open_tab("/")
  for doing in doings + [Doing.reload] {
    carry_out(tab, doing)
    if doing != :reload { carry_out(twin, doing) }
  }

  expect showing(tab) == showing(twin)
  for doing in [Doing.step_back, :rewind(0), :rewind(128), :rewind(255), :step_back] {
    carry_out(tab, doing)
    carry_out(twin, doing)
    expect showing(tab) == showing(twin)
  }
}
