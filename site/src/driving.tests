// Helpers that work the page's controls by their labels, for the page tests.
import test_tabs { BrowserTab, role }
import ./habits { Habits }
import ./link { Setup }
import ./room { Room }
import ./score { Tuning }

pub fn link_to(room: Room, habits: Habits = Habits {}) -> Text {
  "/#" + link.write(Setup { room, habits, tuning: Tuning {}, tempo: 60 })
}

pub const empty_room = link_to(Room { position: 0, heading: :east })

pub fn step(tab: BrowserTab, beats: Int) {
  for _ in 0..beats { tab.click(role(:button, "Step forward")) }
}

pub fn enter(tab: BrowserTab, name: Str) {
  tab.click("Rooms")
  tab.click(name)
}

// Opens the menu that has this label, and reads its entries.
pub fn grooves(tab: BrowserTab, label: Str) -> List<Text> {
  tab.click(label)
  listed = tab.texts(role(:menuitem))
  tab.press("escape")
  listed
}

pub fn set_sound(tab: BrowserTab, label: Str, value: Str) { set_sounds(tab, [(label, value)]) }

pub fn set_sounds(tab: BrowserTab, choices: [(Str, Str)]) {
  tab.click("Sound")
  for (label, value) in choices { tab.type(label, value) }
  tab.press("escape")
}

// Opens Sound, and reads the controls that have these labels.
pub fn sound_values(tab: BrowserTab, labels: [Str]) -> List<Text> {
  tab.click("Sound")
  values = labels.map(label => tab.value(label))
  tab.press("escape")
  values
}

// Presses Share, and gives what follows the # in the link that was copied.
pub fn shared_code(tab: BrowserTab) -> Text {
  tab.click("Share")
  (tab.copied() else "").cut('#').1 else panic("Share copies a link")
}

// The same link, as an address that a test can open.
pub fn shared_link(tab: BrowserTab) -> Text { "/#{shared_code(tab)}" }

pub fn skip_and_keep(tab: BrowserTab) {
  tab.click("Skip ahead")
  tab.click("Keep")
}

// The kitchen's groove for two laps, and then Carousel's for three, in Rainy day.
pub fn compose(tab: BrowserTab) {
  skip_and_keep(tab)
  enter(tab, "Carousel")
  set_sound(tab, "Scale", "Rainy day")
  skip_and_keep(tab)
  for number in 1..=2 {
    tab.click("Add to song: Groove {number}")
    tab.type("Laps of part {number}", "{number + 1} laps")
  }
}
