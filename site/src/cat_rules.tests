import test_tabs { BrowserTab, css, open_tab }
import ./driving { enter, shared_link, step }
import ./ear { Ear }
import ./reading { counter, drawn_row, on_tile, sum, verdict }
import ./room { Color }
import ./speaker { Speaker }

with test_tabs, Speaker = Ear {}

test "the cat does what her sentence says" {
  tab = open_tab("/")
  tab.type("Notes that wake the cat", "2 notes")
  tab.type("When the cat paws", "in a silence")
  tab.type("Which note the cat paws", "newest")
  tab.type("How far the cat paws", "1 tile")
  tab.type("Which way the cat paws", "to the right")

  // The vacuum swallows blue and yellow, and then comes to a bare tile.
  step(tab, 2)
  expect drawn_row(tab, 6) == "...o.....g.g"
  step(tab, 1)
  expect drawn_row(tab, 6) == "...oy....g.g"
}

test "the choices that keep time come after the other five" {
  expect open_tab("/").texts(css("[aria-label='When the cat paws'] option")) == [
    "on every beat", "on dark tiles", "after a note", "in a silence", "after a bump",
    "on every 2nd beat", "on every 3rd beat", "on every 4th beat",
  ]
}

// The note that's drawn flying in, with its column and its row.
fn landing(tab: BrowserTab) -> Text? {
  color = try Color.all.first_where(color => tab.count(css(".landing .ink-{color.name}")) == 1)
  for row in 1..=8 {
    for column in 1..=12 {
      tile = on_tile(column, row)
      if tab.count(css("{tile} .landing")) == 1 { return "{color.name} to {column}, {row}" }
    }
  }

  panic("the note lands on a tile")
}

// Steps forward, and lists all that she paws by the counter's beat.
fn pawed(tab: BrowserTab, beats: Int) -> List<Text> {
  var seen = List<Text>()
  for _ in 0..beats {
    step(tab, 1)
    if landing(tab) is some(note) { seen.push("{counter(tab).cut_last(' ').1 else ""}: {note}") }
  }

  seen
}

fn carousel_with(cue: Str) -> BrowserTab {
  tab = open_tab("/")
  enter(tab, "Carousel")
  tab.type("When the cat paws", cue)
  tab
}

test "on every 3rd beat, a go at a tile that's taken is lost" {
  tab = carousel_with("on every 3rd beat")
  expect pawed(tab, 18) == [
    "3: green to 4, 2", "6: violet to 7, 2", "9: blue to 11, 1", "12: blue to 11, 4",
    "18: green to 8, 7",
  ]
  expect sum(tab) == "6 in here + 14 on the floor = 20 notes"
}

test "on every 2nd beat, she counts while she's asleep, and the tune settles" {
  tab = open_tab("/")
  tab.type("When the cat paws", "on every 2nd beat")
  expect pawed(tab, 2).is_empty() and tab.count(css(".asleep")) == 1
  expect sum(tab) == "2 in here + 34 on the floor = 36 notes"
  expect pawed(tab, 6) == ["4: blue to 9, 5", "8: blue to 10, 2"]
  expect sum(tab) == "4 in here + 32 on the floor = 36 notes"
  tab.click("Skip ahead")
  expect verdict(tab)
    == "In a groove of 32 beats Floor, bin, position and heading all repeat from beat 166. Each lap plays 14 notes."
}

test "her count begins again with a new take" {
  tab = open_tab("/")
  enter(tab, "Carousel")
  step(tab, 5)
  tab.type("When the cat paws", "on every 3rd beat")
  expect counter(tab) == "Take 3, beat 0"
  expect pawed(tab, 6) == ["3: violet to 9, 2", "6: blue to 11, 3"]
}

test "on every 4th beat, her count outlasts a rewind and a reload, and a link begins it again" {
  tab = carousel_with("on every 4th beat")
  expect pawed(tab, 12).map(note => Text(note.cut(':').0)) == ["4", "8", "12"]
  for _ in 0..5 { tab.click("Step back") }
  tab.reload()
  expect counter(tab) == "Take 3, beat 7" and pawed(tab, 1) == ["8: violet to 9, 2"]
  expect sum(tab) == "3 in here + 17 on the floor = 20 notes"

  friend = open_tab(shared_link(tab), browser: "friend")
  expect friend.value("When the cat paws") == "fourth_beat"
  expect pawed(friend, 4) == ["4: blue to 5, 2"]
}

test "the piano roll foretells her goes from anywhere in a bar" {
  tab = carousel_with("on every 3rd beat")
  for _ in 0..3 {
    // A note is 12 wide, and she paws in the middle of beats 3, 6, 9, 12 and 18.
    expect List
        .filled_by(18, at => at + 1)
        .filter(number => tab.count(css(".coming .tossed[cx='{number * 12 + 6}']")) == 1)
      == [3, 6, 9, 12, 18]
    step(tab, 1)
  }
}

test "her sentence fits on a phone, whichever choice it has" {
  tab = open_tab("/")
  tab.resize(340, 640)
  for cue in Cue.all {
    tab.type("When the cat paws", cue.label)
    expect not tab.overflows_horizontally(css("html, .panel, .sentence"))
  }
}

test "Help says how she keeps time" {
  tab = open_tab("/")
  tab.click("Help")
  expect tab.has_text(css(".help"), "on every 2nd, 3rd or 4th beat, as the counter shows them")
}
