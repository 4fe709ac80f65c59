// Keeps the start of the current take in the page's address, so that it can be sent to a friend.
// Before any other take can be lost with the tab, the browser asks.
import browser
import icons { Icon }
import router
import widgets/toasts
import ./link { Setup }
import ./music
import ./player
import ./presets
import ./recital
import ./reel
import ./session
import ./take { Take }

live setup = Setup {
  room: reel.tape.current_take().beats[0].room,
  habits: player.habits,
  tuning: music.tuning,
  tempo: player.beats_a_minute,
}

// What the address would open in a new tab, or none if it may no longer be the current take.
var in_address: Setup? = @setup

task open_link {
  restart on router.fragment()

  if router.arrival == :replaced { return }
  if router.arrival != :loaded or session.link_left is not none { @in_address = none }
  if router.fragment().is_empty() { return }
  opened = link.read(router.fragment()) else {
    toasts.show("That link is damaged, so its room couldn't be opened.", kind: :error)
    return
  }

  if router.arrival == :loaded and is_left_over(opened) { return }

  recital.stop()

  // If the page has just begun a tape with this link, that starts there already and gains no take.
  player.load(opened.room, opened.habits)
  player.set_tempo(opened.tempo)
  music.tune(opened.tuning)
}

// Whether the page itself left this link in the address, so that it isn't one to open. Back can
// bring an earlier one of those, and so can a reload that began just before the address changed.
fn is_left_over(opened: Setup) -> Bool {
  left = session.link_left else return false
  router.fragment() == left
    or (reel.tape.takes.any(recorded => starts_as(recorded, opened)) and is_revisit())
}

fn starts_as(recorded: Take, given: Setup) -> Bool {
  recorded.beats[0].room == given.room and recorded.habits == given.habits
}

// Whether the page was loaded by a reload, Back or Forward.
fn is_revisit() -> Bool {
  window.performance.get_entries_by_type("navigation")
    .any(entry => entry.as<PerformanceNavigationTiming>()?.type is some(:reload | :back_forward))
}

task update_address {
  loop {
    await until @in_address != @setup
    @in_address = @setup
    router.replace("#{link.write(@setup)}")

    // Browsers limit how often an address may change, and a slider changes the setup very often.
    await sleep(400ms)
  }
}

// The address holds only one take, and the others end with the tab. A page isn't told whether it's
// being closed or reloaded, so the browser asks before either.
task warn_of_loss {
  run while not reel.tape.takes.all(recorded => can_be_reopened(recorded))

  await router.ask_before_leaving("Leave, and lose your other takes?")
}

// The rest of a take follows from its first room and its habits.
fn can_be_reopened(recorded: Take) -> Bool {
  room = recorded.beats[0].room
  presets.all.any(preset => preset.room == room and preset.habits == recorded.habits)
    or (@in_address is some(kept) and starts_as(recorded, kept))
}

action copy_link() {
  skip if running

  (page, _) = window.location.href.cut('#')
  if await Clipboard.write("{page}#{link.write(@setup)}") {
    toasts.show("Copied a link that plays this take from its start.", kind: :success)
  } else {
    toasts.show("This browser wouldn't copy it. The address bar has the link.", kind: :warning)
  }
}

pub view ShareButton() {
  <button class="ghost" on.click={copy_link()}><Icon name={icons.link}/>"Share"</button>
}
