// How the page opens, and what it leaves in the tab for the next time. It leaves the whole tape in
// the tab's storage, and the start of the current take in the address.
//
// - A first load finds no tape, and begins one at the address's link, or else at the first room.
//   So does a load that finds a damaged tape, which says so.
// - A reload resumes the tape, in its sound. The address's link joins that tape, unless the page
//   itself left it there.
// - Back from another page is a reload too, unless the browser had put this page to sleep. It then
//   wakes, and catches up with whatever the tab has recorded since.
// - A link that's pasted into the open page joins its tape. So does one that Back returns to.
//
// The tasks start in the order that they're written, so each place is read before it's written.
import browser
import router
import widgets/toasts
import ./link { Setup }
import ./music
import ./outline { Outline }
import ./player
import ./presets
import ./recital
import ./reel
import ./score { Tempo, Tuning }
import ./snapshot { Snapshot }
import ./tape { Tape }

type Link = missing | damaged | to_open(Setup)

// What the tab had stored when this page last read or wrote it.
var stored = Storage.get(:session, snapshot.key)

// What the page found as it loaded. The snapshot can be large, so finish_loading takes it away.
var found_snapshot = if @stored is some(text) { snapshot.read(text) } else { none }
var found_link = read_link()

fn read_link() -> Link {
  if router.fragment().is_empty() { return :missing }
  :to_open(link.read(router.fragment()) else return :damaged)
}

// The reel begins with this.
pub fn first_tape() -> Tape {
  if @found_snapshot is some(kept) and kept.outline.replay() is some(resumed) {
    resumed
  } else if @found_link is :to_open(linked) {
    Tape(linked.room, linked.habits)
  } else {
    Tape(presets.kitchen.room, presets.kitchen.habits)
  }
}

task finish_loading {
  if @found_snapshot.take() is some(kept) and was_resumed(kept) {
    use_sound(kept.tuning, kept.tempo)
    if @found_link is :to_open(linked) and is_left_over(linked, kept) { @found_link = :missing }
    return
  }

  // The tape is new, so the address would open the same one again.
  @in_address = @setup
  if @stored is not none {
    toasts.show("This tab's tape was damaged, so a new one has begun.", kind: :error, duration: 0s)
  }
}

// A snapshot with the right checksum can still be of no possible tape. first_tape can't say so,
// since a var's first value can't set another var, and a tape that came in a record with the answer
// would have to be copied out of it, which makes a long one much slower to reload.
fn was_resumed(kept: Snapshot) -> Bool { kept.outline == @current.outline }

// Whether the page itself left this link in the address, so that it isn't one to open. Back can
// bring an earlier one of those, and so can a reload that began just before the address changed.
fn is_left_over(linked: Setup, kept: Snapshot) -> Bool {
  router.fragment() == kept.link
    or (reel.tape.takes.any(recorded => linked.is_start_of(recorded)) and is_revisit())
}

// Whether the page was loaded by a reload, Back or Forward.
fn is_revisit() -> Bool {
  window.performance.get_entries_by_type("navigation")
    .any(entry => entry.as<PerformanceNavigationTiming>()?.type is some(:reload | :back_forward))
}

fn use_sound(tuning: Tuning, tempo: Tempo) {
  music.tune(tuning)
  player.set_tempo(tempo)
}

live current = Snapshot {
  outline: outline.of(reel.tape),
  tuning: music.tuning,
  tempo: player.beats_a_minute,
  link: router.fragment(),
}

var last_seen: Outline? = none
var has_warned = false

// A phone may end the page at any moment, so nothing is left for later.
task store_tape {
  restart on @current

  // Only reel.stet could get round the proofs. If it ever does, a reload still has the floors.
  if @last_seen is some(earlier) and not @current.outline.continues(earlier) {
    panic("the tape has lost a recorded floor")
  }

  @last_seen = @current.outline

  text = snapshot.write(@current)
  if Storage.set(:session, snapshot.key, text) {
    @stored = text
  } else if not @has_warned {
    @has_warned = true
    toasts.show(
      "The tape can't be kept in this browser, so a reload may lose it.",
      kind: :warning,
      duration: 0s,
    )
  }
}

task follow_address {
  restart on router.fragment()

  match router.arrival {
    :loaded => open_link(@found_link)
    :pushed | :back_forward => {
      @in_address = none
      open_link(read_link())
    }
    :replaced => {}
  }
}

fn open_link(found: Link) {
  match found {
    :missing => {}
    :damaged => toasts.show("That link is damaged, so its room couldn't be opened.", kind: :error)
    :to_open(opened) => {
      recital.stop()

      // A tape that has just begun with this link starts there already, and gains no take.
      player.load(opened.room, opened.habits)
      use_sound(opened.tuning, opened.tempo)
    }
  }
}

// The start of the current take, which is what a link holds.
pub live setup = Setup {
  room: reel.tape.current_take().beats[0].room,
  habits: player.habits,
  tuning: music.tuning,
  tempo: player.beats_a_minute,
}

// What the address would open in a new tab, or none if it may no longer be the current take.
pub var in_address: Setup? = none

task update_address {
  loop {
    await until @in_address != @setup
    @in_address = @setup
    router.replace("#{link.write(@setup)}")

    // Browsers limit how often an address may change, and a slider changes the setup very often.
    await sleep(400ms)
  }
}

// While the page slept, the tab may have loaded it again, and recorded more.
task sleep_while_away {
  loop {
    await Window.wait_for(["pagehide"])
    player.pause()
    recital.stop()
    await Window.wait_for(["pageshow"])
    text = Storage.get(:session, snapshot.key) else continue
    if text != @stored and snapshot.read(text) is some(kept) {
      reel.change((edit tape) => _ = kept.outline.replay_onto(edit tape))
      use_sound(kept.tuning, kept.tempo)
    }
  }
}
