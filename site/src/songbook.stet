// The grooves that have been kept, and the rules for their names.
import unicode
import ./groove { Groove }

pub const longest_name = 40

// An id is never used again, even if its name is. A groove that's kept later has a greater `order`.
pub data Kept { key id: Text, order: Int, name: Text, groove: Groove }

pub table Refusal | reason: Str {
  blank           | "A name can't be blank."
  too_long        | "A name can have at most 40 characters."
  taken           | "Another groove has that name."
}

fn Kept.is_called(self, name: Str) -> Bool { unicode.name_key(@name) == unicode.name_key(name) }

// Two tabs that keep at the same moment can pick one `order`, and the id settles that.
pub fn oldest_first(book: [Kept]) -> List<Kept> {
  claim is_permutation(result, book)
  claim every at in 1..result.size { result[at - 1].order <= result[at].order }

  book.sorted_by(kept => (kept.order, kept.id[..]))
}

// The kept groove that this one would repeat.
pub fn twin_of(book: [Kept], groove: Groove) -> Kept? {
  claim (result is none) == every kept in book { not kept.groove.is_same_as(groove) }
  claim if result is some(kept) { book.has(kept) and kept.groove.is_same_as(groove) }

  book.first_where(kept => kept.groove.is_same_as(groove))
}

// What keeping this groove adds to the book.
pub fn new_entry(book: [Kept], id: Str, groove: Groove) -> Kept {
  claim result.id == id and result.groove == groove
  claim every kept in book {
    kept.order < result.order and not kept.is_called(result.name)
  }

  order = (book.map(kept => kept.order).max() else 0) + 1
  Kept { id, order, name: numbered(lowest_free(book)), groove }
}

fn numbered(number: Int) -> Text { "Groove {number}" }

fn lowest_free(book: [Kept]) -> Int {
  claim result >= 1 and every kept in book { not kept.is_called(numbered(result)) }
  claim every lower in 1..result {
    any kept in book { kept.is_called(numbered(lower)) }
  }

  taken = Set.of(book.map(kept => unicode.name_key(kept.name)))
  var number = 1
  while taken.has(unicode.name_key(numbered(number))) { number += 1 }
  number
}

// Fails with the reason if the name is refused.
pub fn Kept.renamed(self, book: [Kept], typed: Str) -> Kept {
  spec trimmed = unicode.trim(typed)
  claim succeeds
    == (1 <= unicode.grapheme_count(trimmed) <= 40
      and every other in book { other.id == @id or not other.is_called(trimmed) })
  claim if succeeds { result == Kept { ..self, name: trimmed } }

  name = unicode.trim(typed)
  length = unicode.grapheme_count(name)
  if length < 1 { fail Refusal.blank }
  if length > longest_name { fail Refusal.too_long }
  if book.any(other => other.id != @id and other.is_called(name)) { fail Refusal.taken }
  Kept { ..self, name }
}
