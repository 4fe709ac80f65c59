// Keeps the songbook in the browser, where all tabs share it. The page shows only what's stored.
// Each groove has a key of its own, so no other groove's change or damage can touch it.
import page
import storage
import widgets/toasts
import ./groove { Groove }
import ./sleeve
import ./songbook { Kept }

// Unlike `:local`, this area outlasts a browser that's killed.
const area = page.StorageArea.unsent
const prefix = "cat-on-the-vacuum/songbook/"
const groove_prefix = prefix + "groove/"

// What's stored under a groove's key, and the groove unless that's damaged.
data Slot { text: Text, kept: Kept? }

var slots = read_slots(Map())

pub live grooves = songbook.oldest_first(@slots.values().filter_map(slot => slot.kept))

live other_tabs = storage.watch(prefix, on.outside_change: catch_up())

// Reading a groove plays its lap, so one whose text hasn't changed isn't read again.
fn read_slots(known: Map<Text, Slot>) -> Map<Text, Slot> {
  var found = Map<Text, Slot>()
  for key in Storage.keys(area) {
    id = key.strip_prefix(groove_prefix) else continue
    text = Storage.get(area, key) else continue
    found[id] = if known.get(id) is some(slot) and slot.text == text {
      slot
    } else {
      Slot { kept: sleeve.read_groove(id, text), text }
    }
  }

  found
}

// Each change begins with this too, since a tab may not have heard of the latest one.
fn catch_up() { @slots = read_slots(@slots) }

// Returns false if the browser refuses.
fn store(key: Str, text: Str?) -> ignorable Bool {
  is_stored = Storage.set(area, key, text)
  if not is_stored {
    toasts.show("This browser wouldn't store that, so nothing has changed.", kind: :error)
  }

  catch_up()
  is_stored
}

pub fn keep(groove: Groove) {
  catch_up()
  if songbook.twin_of(@grooves, groove) is some(twin) {
    toasts.show("That's in the songbook already, as “{twin.name}”.")
    return
  }

  kept = songbook.new_entry(@grooves, page.uuid(), groove)
  if store(groove_prefix + kept.id, sleeve.write_groove(kept)) {
    toasts.show("Kept in the songbook, as “{kept.name}”.", kind: :success)
  }
}

// Fails with the reason if the name is refused. Returns false if the browser won't store it.
pub fn rename(id: Str, typed: Str) -> Bool {
  catch_up()

  // Another tab may have just deleted it, and it mustn't come back.
  kept = @grooves.first_where(other => other.id == id) else return true
  store(groove_prefix + id, sleeve.write_groove(kept.renamed(@grooves, typed)))
}

pub fn delete(id: Str) { store(groove_prefix + id, none) }
