// Helpers that read the page back and press nothing, for the page tests. In all of
// those, columns and rows count from 1, as they do on the page.
import test_tabs { BrowserTab, css }

pub fn vacuum(tab: BrowserTab) -> Text {
  tab.name_of(css("#room")).strip_prefix("The room. The vacuum is in ") else "nowhere"
}

// The selector of whatever is drawn on a tile.
pub fn on_tile(column: Int, row: Int) -> Text {
  "[transform='translate({column * 60 - 30} {row * 60 - 30})']"
}

// The letter of what's drawn on a tile, as in sketch.stet.
fn drawn_at(tab: BrowserTab, column: Int, row: Int) -> Text {
  piece = ".piece{on_tile(column, row)}"
  if tab.count(css(piece)) == 0 { return "." }
  for name in ["red", "orange", "yellow", "green", "blue", "violet"] {
    if tab.count(css("{piece} .ink-{name}")) == 1 { return name.first_bytes(1) }
  }

  if tab.count(css("{piece} .plant")) == 1 { "P" } else { "?" }
}

pub fn drawn_row(tab: BrowserTab, row: Int) -> Text {
  List.filled_by(12, at => drawn_at(tab, at + 1, row)).join("")
}

pub fn counter(tab: BrowserTab) -> Text { tab.texts(css(".counter")).join("") }

pub fn verdict(tab: BrowserTab) -> Text { tab.texts(css(".verdict")).join("") }
pub fn sum(tab: BrowserTab) -> Text { tab.texts(css(".sum")).join("") }

// The take and the beat, with the room and the habits as they're drawn.
pub fn scene(tab: BrowserTab) -> List<Text> {
  [counter(tab), vacuum(tab), tab.value("Turn at red"), tab.value("When the cat paws")]
    + List.filled_by(8, at => drawn_row(tab, at + 1))
    + tab.texts(css(".bin .sr-only"))
}

// The newest comes first.
pub fn notices(tab: BrowserTab) -> List<Text> {
  tab.texts(css("[data-kind]")).map(text => text.replace(" ×", ""))
}

pub fn kept_names(tab: BrowserTab) -> List<Text> { tab.texts(css("#songbook h3")) }
pub fn kept_sizes(tab: BrowserTab) -> List<Text> { tab.texts(css("#songbook .size")) }

// Each part's number, name and laps.
pub fn parts(tab: BrowserTab) -> List<Text> {
  titles = tab.texts(css("#song .title"))
  List.filled_by(titles.size, at => "{titles[at]} × {tab.value("Laps of part {at + 1}")}")
}

pub fn song_length(tab: BrowserTab) -> Text { tab.texts(css("#song .length")).join("") }
