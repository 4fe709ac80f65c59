import test_tabs { BrowserTab, css, open_blank_tab, open_tab, role, wait }
import ./driving {
  empty_room, enter, grooves, set_sound, set_sounds, shared_link, skip_and_keep, sound_values, step,
}
import ./ear { Ear }
import ./reading { counter, notices, scene, sum, vacuum, verdict }
import ./speaker { Speaker }

with test_tabs, Speaker = Ear {}

test "a reload keeps both grooves, and a second tab has neither" {
  tab = open_tab("/")
  tab.click("Skip ahead")
  enter(tab, "Carousel")
  tab.click("Skip ahead")
  tab.reload()
  expect counter(tab) == "Take 2, beat 156" and tab.is_visible("Play")
  expect verdict(tab).starts_with("In a groove of 28 beats")
  expect grooves(tab, "2 grooves")
    == ["Take 1: 21 notes in 32 beats", "Take 2: 20 notes in 28 beats"]

  other = open_tab("/")
  expect counter(other) == "Take 1, beat 0"
  expect other.texts(css(".loops button")) == ["Skip ahead"]
}

test "a reload keeps a long take that hasn't settled" {
  set_time_limit(120s)
  tab = open_tab("/")
  enter(tab, "Insomnia")
  for _ in 0..5 { tab.click("Skip ahead") }
  tab.reload()
  expect counter(tab) == "Take 2, beat 10,000" and verdict(tab).starts_with("Still wandering")
  expect vacuum(tab) == "column 5, row 2, heading south."
  expect sum(tab) == "5 in here + 29 on the floor = 34 notes"
}

test "after a reload, Step back still undoes a change that was made on a later lap" {
  set_time_limit(120s)
  tab = open_tab("/")
  tab.click("Skip ahead")
  step(tab, 40)
  tab.click("Clear all notes")
  tab.reload()
  tab.click("Step back")
  expect counter(tab) == "Take 1, beat 197" and vacuum(tab) == "column 8, row 3, heading southwest."
  expect sum(tab) == "8 in here + 28 on the floor = 36 notes"
  step(tab, 1)
  expect counter(tab) == "Take 1, beat 198"
}

test "after a reload, a groove that was opened still has its loop, and Step back still undoes it" {
  set_time_limit(120s)
  tab = open_tab("/")
  skip_and_keep(tab)
  step(tab, 5)
  tab.click("Open Groove 1")

  // Open shields its spot for half a second.
  wait(1s)
  enter(tab, "Carousel")
  tab.reload()
  tab.click("Choose a take")
  tab.click(role(:option, "Take 2"))
  expect counter(tab) == "Take 2, beat 0" and verdict(tab).starts_with("In a groove of 32 beats")
  tab.click("Step back")
  expect counter(tab) == "Take 1, beat 162"
}

test "a reload keeps the speed and the instrument, and forgets the volume" {
  set_time_limit(120s)
  tab = open_tab("/")
  enter(tab, "Rainbow rug")
  set_sounds(tab, [("Volume", "20"), ("Speed", "120"), ("Instrument", "Robot")])
  tab.reload()
  expect sound_values(tab, ["Volume", "Speed", "Instrument"]) == ["75", "120", "robot"]
  tab.click("Skip ahead")
  expect counter(tab) == "Take 2, beat 395" and verdict(tab).starts_with("In a groove of 32 beats")
  expect verdict(tab).ends_with("Each lap plays 18 notes.")
  expect sum(tab) == "5 in here + 39 on the floor = 44 notes"
}

const cannot_keep = "The tape can't be kept in this browser, so a reload may lose it."
const damaged = "This tab's tape was damaged, so a new one has begun."

test "a reload pauses on the beat that was playing, and has nothing to say" {
  tab = open_tab("/")
  tab.click("Play")
  wait(850ms)
  tab.reload()
  wait(1s)
  expect counter(tab) == "Take 1, beat 4" and tab.is_visible("Play")
  expect notices(tab).is_empty()
}

test "a reload adds no take, though the address was still a change behind" {
  tab = open_tab("/")
  tab.click("Scatter new notes")
  behind = tab.address()
  tab.click("Scatter new notes")
  before = scene(tab)
  expect tab.address() == behind
  tab.reload()
  expect scene(tab) == before and tab.attribute("Rewind", "max") == "2"
  expect tab.address() != behind
}

// An address with another query loads the page afresh, as one does after a visit to another site.
fn loaded_afresh(address: Str) -> Text { address.replace("/", "/?again") }

test "coming back, to the plain address or to the one that was left, resumes the tape" {
  tab = open_tab("/")
  enter(tab, "Carousel")
  step(tab, 3)
  left = tab.address()
  tab.visit(loaded_afresh(each("/", left[..])))
  expect counter(tab) == "Take 2, beat 3" and tab.address() == loaded_afresh(left)
}

test "a link that's opened in a tab with a tape joins it, even one to an earlier take" {
  tab = open_tab(empty_room)
  enter(tab, "Carousel")
  step(tab, 3)
  set_sound(tab, "Speed", "120")

  // Until the address has caught up it still has this link, which then counts as coming back.
  wait(1s)
  tab.visit(loaded_afresh(empty_room))
  expect counter(tab) == "Take 3, beat 0" and vacuum(tab) == "column 1, row 1, heading east."
  tab.click("Step back")
  expect counter(tab) == "Take 2, beat 3"
  expect sound_values(tab, ["Speed"]) == ["60"]
}

test "going Back to an earlier load of the page resumes the tape, and adds no take" {
  tab = open_tab(empty_room)
  tab.visit("/?again")
  enter(tab, "Carousel")
  step(tab, 3)
  tab.back()
  expect counter(tab) == "Take 2, beat 3" and tab.attribute("Rewind", "max") == "4"
}

test "two tabs that take turns each keep their own tape" {
  one = open_tab("/")
  other = open_tab("/")
  step(one, 2)
  other.click("Clear all notes")
  step(one, 1)
  other.reload()
  one.reload()
  expect counter(one) == "Take 1, beat 3" and counter(other) == "Take 2, beat 0"
}

test "if the storage is full the page says so once, and plays on" {
  tab = open_blank_tab()
  is_full_already = each(true, false)
  tab.set_storage_full(is_full_already)
  tab.visit("/")
  tab.set_storage_full(true)
  for _ in 0..2 { tab.click("Scatter new notes") }
  for index in reverse 0..3 {
    tab.type("Rewind", "{index}")
    tab.click("Play")
    wait(350ms)
    tab.click("Pause")
    expect counter(tab) == "Take {index + 1}, beat 2"
  }

  expect notices(tab) == [cannot_keep]
}

test "once the storage has filled, a reload gives what was kept, and then the address's take" {
  tab = open_tab("/")
  step(tab, 2)
  tab.set_storage_full(true)
  tab.click("Clear all notes")
  tab.reload()
  expect counter(tab) == "Take 2, beat 0" and sum(tab) == "0 in here + 0 on the floor = 0 notes"
  tab.click("Step back")
  expect counter(tab) == "Take 1, beat 2"
}

test "the whole tape is kept again as soon as there's space" {
  tab = open_tab("/")
  tab.set_storage_full(true)
  for _ in 0..2 { tab.click("Scatter new notes") }
  tab.set_storage_full(false)
  step(tab, 1)
  tab.reload()
  expect counter(tab) == "Take 3, beat 1"
}

// Its checksum is right, but its playhead is past the end of its take.
fn impossible(text: Str) -> Text {
  var kept = snapshot.read(text) else panic("the page wrote it")
  kept.outline.playhead.number = 3
  snapshot.write(kept)
}

test "a damaged tape says so, and gives way to the address's take or the first room" {
  played = open_tab("/")
  step(played, 2)
  text = played.stored(:session, snapshot.key) else panic("the tape is kept")
  tab = open_blank_tab()
  tab.store(
    :session,
    snapshot.key,
    each("", text.first_bytes(99), text.replace(`"last":2`, `"last":9999999999`), impossible(text)),
  )
  (address, notes) = each(("/", 36), (empty_room[..], 0))
  tab.visit(address)
  expect notices(tab) == [damaged]
  expect counter(tab) == "Take 1, beat 0" and tab.count(css(".piece .note")) == notes
  step(tab, 1)
  tab.reload()
  expect notices(tab).is_empty() and counter(tab) == "Take 1, beat 1"
}

test "if all goes wrong as the page opens, it says each thing once, and opens the first room" {
  tab = open_blank_tab()
  tab.store(:session, snapshot.key, "damaged")
  tab.set_storage_full(true)
  tab.visit("/#eyJmbG9v")
  expect notices(tab)
    == ["That link is damaged, so its room couldn't be opened.", cannot_keep, damaged]
  expect counter(tab) == "Take 1, beat 0" and vacuum(tab) == "column 2, row 5, heading east."
}

type PageAct =
  | draw
  | flip_habit
  | enter_preset
  | paste_link
  | step_on
  | step_back
  | skip_ahead
  | rewind(u8)
  | retune
  | pause_a_while
  | reload

type PageActs = List<PageAct> where it.size <= 6

fn last_place(tab: BrowserTab) -> Int {
  (tab.attribute("Rewind", "max") else "").to_int() else panic("the slider has a range")
}

fn perform(tab: BrowserTab, act: PageAct) {
  match act {
    :draw => tab.press_in(css("#room"), "enter")
    :flip_habit => tab.click("Swallow red")
    :enter_preset => enter(tab, "Carousel")
    :paste_link => {
      // Pasting the address that's there already does nothing, so this waits for it to be current.
      wait(1s)
      tab.visit(empty_room)
    }
    :step_on => step(tab, 1)
    :step_back => tab.press(",")
    :skip_ahead => if tab.is_visible("Skip ahead") { tab.click("Skip ahead") }
    :rewind(share) => tab.type("Rewind", "{last_place(tab) * share / 255}")
    :retune => set_sounds(tab, [("Scale", "Teahouse"), ("Instrument", "Robot"), ("Speed", "120")])
    :pause_a_while => wait(1s)
    :reload => tab.reload()
  }
}

fn panels(tab: BrowserTab) -> List<Text> {
  tab.texts(css(".counter, .loops, .collection")) + [tab.name_of(css("#room"))]
}

test "a tab that's reloaded at any moment can't be told from one that isn't" (acts: PageActs) {
  set_time_limit(120s)
  tab = open_tab("/")
  twin = open_tab("/")
  for act in acts + [PageAct.reload] {
    perform(tab, act)
    if act != :reload { perform(twin, act) }
  }

  // The link has the take's first room and its habits, which decide every beat, and the sound.
  expect panels(tab) == panels(twin) and shared_link(tab) == shared_link(twin)
  for act in [PageAct.step_back, :rewind(128), :rewind(255)] {
    perform(tab, act)
    perform(twin, act)
    expect panels(tab) == panels(twin)
  }
}
