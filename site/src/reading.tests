// Helpers that read the page back, for the page tests.
import test_tabs { BrowserTab, css, role }
import ./habits { Habits }
import ./link { Setup }
import ./room { Room }
import ./score { Tuning }

pub fn link_to(room: Room, habits: Habits = Habits {}) -> Text {
  "/#" + link.write(Setup { room, habits, tuning: Tuning {}, tempo: 60 })
}

pub const empty_room = link_to(Room { position: 0, heading: :east })

pub fn vacuum(tab: BrowserTab) -> Text {
  tab.name_of(css("#room")).strip_prefix("The room. The vacuum is in ") else "nowhere"
}

// The letter of what's drawn on a tile, as in sketch.stet. Columns and rows count from 0.
pub fn drawn_at(tab: BrowserTab, column: Int, row: Int) -> Text {
  piece = ".piece[transform='translate({column * 60 + 30} {row * 60 + 30})']"
  if tab.count(css(piece)) == 0 { return "." }
  for name in ["red", "orange", "yellow", "green", "blue", "violet"] {
    if tab.count(css("{piece} .ink-{name}")) == 1 { return name.first_bytes(1) }
  }

  if tab.count(css("{piece} .plant")) == 1 { "P" } else { "?" }
}

pub fn drawn_row(tab: BrowserTab, row: Int) -> Text {
  List.filled_by(12, column => drawn_at(tab, column, row)).join("")
}

pub fn counter(tab: BrowserTab) -> Text { tab.texts(css(".counter")).join("") }

pub fn step(tab: BrowserTab, beats: Int) {
  for _ in 0..beats { tab.click(role(:button, "Step forward")) }
}

pub fn enter(tab: BrowserTab, name: Str) {
  tab.click("Rooms")
  tab.click(name)
}

// Opens the menu that has this label, and reads its entries.
pub fn grooves(tab: BrowserTab, label: Str) -> List<Text> {
  tab.click(label)
  listed = tab.texts(role(:menuitem))
  tab.press("escape")
  listed
}

pub fn verdict(tab: BrowserTab) -> Text { tab.texts(css(".verdict")).join("") }
pub fn sum(tab: BrowserTab) -> Text { tab.texts(css(".sum")).join("") }

// The take and the beat, with the room and the habits as they're drawn.
pub fn scene(tab: BrowserTab) -> List<Text> {
  [counter(tab), vacuum(tab), tab.value("Turn at red"), tab.value("When the cat paws")]
    + List.filled_by(8, row => drawn_row(tab, row))
    + tab.texts(css(".bin .sr-only"))
}

pub fn notices(tab: BrowserTab) -> List<Text> {
  tab.texts(css("[data-kind]")).map(text => text.replace(" ×", ""))
}

pub fn set_sound(tab: BrowserTab, label: Str, value: Str) {
  tab.click("Sound")
  tab.type(label, value)
  tab.press("escape")
}

pub fn skip_and_keep(tab: BrowserTab) {
  tab.click("Skip ahead")
  tab.click("Keep")
}

pub fn kept_names(tab: BrowserTab) -> List<Text> { tab.texts(css("#songbook h3")) }
pub fn kept_sizes(tab: BrowserTab) -> List<Text> { tab.texts(css("#songbook .size")) }

// Each part's number, name and laps.
pub fn parts(tab: BrowserTab) -> List<Text> {
  titles = tab.texts(css("#song .title"))
  List.filled_by(titles.size, at => "{titles[at]} × {tab.value("Laps of part {at + 1}")}")
}

pub fn song_length(tab: BrowserTab) -> Text { tab.texts(css("#song .length")).join("") }

// The kitchen's groove for two laps, and then Carousel's for three, in Rainy day.
pub fn compose(tab: BrowserTab) {
  skip_and_keep(tab)
  enter(tab, "Carousel")
  set_sound(tab, "Scale", "Rainy day")
  skip_and_keep(tab)
  for number in 1..=2 {
    tab.click("Add to song: Groove {number}")
    tab.type("Laps of part {number}", "{number + 1} laps")
  }
}
