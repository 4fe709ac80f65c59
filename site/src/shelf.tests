import test_tabs { BrowserTab, css, open_tab, wait }
import ./driving { compose, enter, skip_and_keep, step }
import ./ear { Ear }
import ./reading { counter, kept_names, kept_sizes, notices, parts, song_length }
import ./speaker { Speaker }

with test_tabs, Speaker = Ear {}

fn key_of(tab: BrowserTab, name: Str) -> Text {
  tab.stored_keys(:unsent).first_where(key => text_at(tab, key).contains(name))
    else panic("the groove is stored")
}

fn text_at(tab: BrowserTab, key: Str) -> Text { tab.stored(:unsent, key) else "" }
fn alerts(tab: BrowserTab) -> List<Text> { tab.texts(css(".alert")) }

const one_damaged = "A kept groove is damaged, so it and its parts are left out. Discard"
const not_stored = "This browser wouldn't store that, so nothing has changed."

test "a damaged groove is reported, and only it and its parts are left out" {
  tab = open_tab("/")
  compose(tab)
  key = key_of(tab, "Groove 1")
  text = text_at(tab, key)
  tab.store(:unsent, key, each("", text.first_bytes(99), text.replace("sunbeam", "catnap")))
  for reader in [tab, open_tab("/")] {
    expect alerts(reader) == [one_damaged] and kept_names(reader) == ["Groove 2"]
    expect parts(reader) == ["1. Groove 2 × 3"] and song_length(reader) == "84 beats, 0:21"
  }

  tab.click("Discard")
  tab.reload()
  expect alerts(tab).is_empty() and parts(tab) == ["1. Groove 2 × 3"]
}

test "two damaged grooves are reported together, and one Discard takes both" {
  tab = open_tab("/")
  compose(tab)
  for name in ["Groove 1", "Groove 2"] { tab.store(:unsent, key_of(tab, name), "damaged") }
  expect alerts(tab)
    == ["2 kept grooves are damaged, so they and their parts are left out. Discard"]
  expect song_length(tab) == "0 beats, 0:00" and tab.is_disabled("Play song")
  tab.click("Discard")
  expect alerts(tab).is_empty() and kept_names(tab).is_empty()
  expect counter(tab) == "Take 2, beat 156"
}

test "a damaged song is reported, and leaves the songbook as it was" {
  tab = open_tab("/")
  compose(tab)
  tab.store(:unsent, song_key, text_at(tab, song_key).replace(`"laps":2`, `"laps":9`))
  expect alerts(tab) == ["The song is damaged. Add a groove to begin a new one."]
  expect kept_names(tab) == ["Groove 1", "Groove 2"] and parts(tab).is_empty()
  tab.click("Add to song: Groove 2")
  expect alerts(tab).is_empty() and parts(tab) == ["1. Groove 2 × 1"]
}

type Change = keep | rename | add | set_laps | move

test "a change that the browser won't store is reported, and isn't shown" {
  tab = open_tab("/")
  compose(tab)
  enter(tab, "Threadbare")
  tab.click("Skip ahead")
  tab.set_storage_full(true)
  match each(Change.keep, :rename, :add, :set_laps, :move) {
    :keep => tab.click("Keep")
    :rename => {
      tab.click("Rename Groove 1")
      tab.type("Name", "A much longer name")
      tab.press("enter")
      expect tab.value("Name") == "A much longer name"
      tab.click("Cancel")
    }
    :add => tab.click("Add to song: Groove 1")
    :set_laps => tab.type("Laps of part 1", "12 laps")
    :move => tab.click("Move part 1 down")
  }

  expect notices(tab).has(not_stored) and not notices(tab).any(text => text.contains("Groove 3"))
  expect kept_names(tab) == ["Groove 1", "Groove 2"]
  expect parts(tab) == ["1. Groove 1 × 2", "2. Groove 2 × 3"]
}

// Gives `deaf` all that `other` has stored, without its hearing of it. That's how it is for a tab
// that acts at nearly the same moment as another.
fn slip_in(deaf: BrowserTab, other: BrowserTab) {
  for key in deaf.stored_keys(:unsent) + other.stored_keys(:unsent) {
    deaf.store(:unsent, key, other.stored(:unsent, key), is_heard: false)
  }
}

test "a tab that hasn't heard of another's grooves neither loses one nor repeats one" {
  deaf = open_tab("/")
  other = open_tab("/", browser: "other")
  compose(other)
  slip_in(deaf, other)
  expect kept_names(deaf).is_empty()
  if each(true, false) {
    skip_and_keep(deaf)
    expect kept_names(deaf) == ["Groove 1", "Groove 2"]
  } else {
    enter(deaf, "Threadbare")
    skip_and_keep(deaf)
    expect kept_names(deaf) == ["Groove 1", "Groove 2", "Groove 3"]
  }

  expect parts(deaf) == ["1. Groove 1 × 2", "2. Groove 2 × 3"]
}

test "a tab that hasn't heard of a deletion brings back neither the groove nor its parts" {
  other = open_tab("/", browser: "other")
  compose(other)
  deaf = open_tab("/")
  slip_in(deaf, other)
  deaf.reload()
  other.click("Delete Groove 1")
  other.click("Delete")
  other.click("Add to song: Groove 2")
  slip_in(deaf, other)
  expect parts(deaf) == ["1. Groove 1 × 2", "2. Groove 2 × 3"]
  match each(Change.rename, :add, :set_laps, :move) {
    :rename => {
      deaf.click("Rename Groove 1")
      deaf.press("enter")
    }
    :add => deaf.click("Add to song: Groove 1")
    :set_laps => deaf.type("Laps of part 1", "12 laps")
    else => deaf.click("Move part 1 down")
  }

  deaf.reload()
  expect kept_names(deaf) == ["Groove 2"] and parts(deaf) == ["1. Groove 2 × 3", "2. Groove 2 × 1"]
}

test "two grooves that were kept at the very same moment both stay, in one order for all tabs" {
  tab = open_tab("/")
  other = open_tab("/", browser: "other")
  skip_and_keep(tab)
  enter(other, "Threadbare")
  skip_and_keep(other)
  tab.store(:unsent, groove_prefix + "~", text_at(other, key_of(other, "Groove 1")))
  for reader in [tab, open_tab("/")] {
    expect kept_sizes(reader) == ["21 notes in 32 beats", "8 notes in 28 beats"]
  }
}

test "a kept groove's text stays as it was, whatever is done to its take or to other grooves" {
  set_time_limit(120s)
  tab = open_tab("/")
  compose(tab)
  key = key_of(tab, "Groove 1")
  text = text_at(tab, key)
  other = open_tab("/")
  other.click("Open Groove 1")
  step(other, 3)
  other.click("Keep")
  other.click("Swallow red")
  other.click("Clear all notes")
  other.click("Delete Groove 2")
  other.click("Delete")

  // Keep's notices lie over the song until they fade.
  wait(1m)
  tab.click("Remove part 1")
  expect text_at(tab, key) == text and kept_names(tab) == ["Groove 1"]
}
