// Keeps the songbook and the song in the browser, where all tabs share them. The page shows only
// what's stored. Each groove has a key of its own, so no other change or damage can touch it.
import page
import storage
import widgets/toasts
import ./groove { Groove }
import ./sleeve
import ./song { Song }
import ./songbook { Kept }

// Unlike `:local`, this area outlasts a browser that's killed.
const area = page.StorageArea.unsent
const prefix = "cat-on-the-vacuum/songbook/"
const groove_prefix = prefix + "groove/"
const song_key = prefix + "song"

// What's stored under a groove's key, and the groove unless that's damaged.
data Slot { text: Text, kept: Kept? }

var slots = read_slots(Map())
var song_text = Storage.get(area, song_key)

pub live grooves = songbook.oldest_first(@slots.values().filter_map(slot => slot.kept))
pub live damaged_count = @slots.count((_, slot) => slot.kept is none)

// This is none if the song is damaged.
live stored_song = if @song_text is some(text) {
  sleeve.read_song(text, @grooves)
} else {
  some(Song {})
}

pub live song = @stored_song else Song {}
pub live is_song_damaged = @stored_song is none

live other_tabs = storage.watch(prefix, on.outside_change: catch_up())

// Reading a groove plays its lap, so one whose text hasn't changed isn't read again.
fn read_slots(known: Map<Text, Slot>) -> Map<Text, Slot> {
  var found = Map<Text, Slot>()
  for key in Storage.keys(area) {
    id = key.strip_prefix(groove_prefix) else continue
    text = Storage.get(area, key) else continue
    found[id] = if known.get(id) is some(slot) and slot.text == text {
      slot
    } else {
      Slot { kept: sleeve.read_groove(id, text), text }
    }
  }

  found
}

// Each change begins with this too, since a tab may not have heard of the latest one.
fn catch_up() {
  @slots = read_slots(@slots)
  @song_text = Storage.get(area, song_key)
}

// Returns false if the browser refuses.
fn store(key: Str, text: Str?) -> ignorable Bool {
  is_stored = Storage.set(area, key, text)
  if not is_stored {
    toasts.show("This browser wouldn't store that, so nothing has changed.", kind: :error)
  }

  catch_up()
  is_stored
}

pub fn keep(groove: Groove) {
  catch_up()
  if songbook.twin_of(@grooves, groove) is some(twin) {
    toasts.show("That's in the songbook already, as “{twin.name}”.")
    return
  }

  kept = songbook.new_entry(@grooves, page.uuid(), groove)
  if store(groove_prefix + kept.id, sleeve.write_groove(kept)) {
    toasts.show("Kept in the songbook, as “{kept.name}”.", kind: :success)
  }
}

// Fails with the reason if the name is refused. Returns false if the browser won't store it.
pub fn rename(id: Str, typed: Str) -> Bool {
  catch_up()

  // Another tab may have just deleted it, and it mustn't come back.
  kept = @grooves.first_where(other => other.id == id) else return true
  store(groove_prefix + id, sleeve.write_groove(kept.renamed(@grooves, typed)))
}

// Its parts go with it, since the song is read without those whose groove has gone.
pub fn delete(id: Str) { store(groove_prefix + id, none) }

pub fn discard_damaged() {
  catch_up()
  for id, slot in copy @slots {
    if slot.kept is none { store(groove_prefix + id, none) }
  }
}

pub fn change_song(step: fn(edit Song)) {
  catch_up()
  var changed = copy @song
  step(edit changed)
  store(song_key, sleeve.write_song(changed))
}

pub fn add_part(groove_id: Str) {
  id = page.uuid()
  change_song((edit song) => {
    // Another tab may have just deleted the groove, or filled the song. The page then shows that.
    if @grooves.first_where(kept => kept.id == groove_id) is some(kept) { _ = song.add(id, kept) }
  })
}
