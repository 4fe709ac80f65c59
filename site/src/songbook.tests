import ./groove { groove_in }
import ./score { Tuning }

// Each groove's id is its index in the list.
fn book_of(names: [Str]) -> List<Kept> {
  groove = groove_in("Carousel")
  List.filled_by(names.size, at => Kept { id: "{at}", order: 10 - at, name: names[at], groove })
}

test "a new groove gets the lowest number that's free, and comes last" {
  for (names, expected) in [
    ("Supper", "Groove 1"),
    ("Groove 2,Groove 1,Groove 4", "Groove 3"),
    ("groove 1,Groove 02", "Groove 2"),
  ] {
    book = book_of(names.split(',').list())
    added = new_entry(book, "new", groove_in("Threadbare"))
    expect added.name == expected
    expect oldest_first([added] + book).last()?.id == "new"
  }

  expect new_entry([], "new", groove_in("Threadbare")).name == "Groove 1"
}

test "a groove's twin is the one that's the same" {
  book = book_of(["Supper"])
  expect twin_of(book, groove_in("Carousel"))?.name == "Supper"
  expect twin_of(book, groove_in("Carousel", tuning: Tuning { scale: :catnap })) is none
}

test "a name is trimmed, and has 1 to 40 characters" {
  book = book_of(["Supper", "Tea"])
  expect book[1].renamed(book, " \u{a0}High  tea\u{3000}").name == "High  tea"
  expect book[1].renamed(book, each("", "   ", "\u{a0}")) fails Refusal.blank
  for character in ["a", "é", "e\u{301}", "🐈‍⬛"] {
    expect book[1].renamed(book, character).name == character
    expect book[1].renamed(book, " {character.repeat(40)} ").name == character.repeat(40)
    expect book[1].renamed(book, character.repeat(41)) fails Refusal.too_long
  }
}

test "a name can't be another groove's, but can be its own" {
  book = book_of(["Supper", "Tea"])
  name = each("Supper", " Supper ", "SUPPER")
  expect book[1].renamed(book, name) fails Refusal.taken
  expect book[0].renamed(book, name).name == name.trim()
}
