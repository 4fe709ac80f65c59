// Copies a link to the start of the current take, to send to a friend. Before any other take can be
// lost with the tab, the browser asks.
import browser
import icons { Icon }
import router
import widgets/toasts
import ./link
import ./presets
import ./reel
import ./session
import ./take { Take }

// The address holds only one take, and the others end with the tab. A page isn't told whether it's
// being closed or reloaded, so the browser asks before either.
task warn_of_loss {
  run while not reel.tape.takes.all(recorded => can_be_reopened(recorded))

  await router.ask_before_leaving("Leave, and lose your other takes?")
}

// The rest of a take follows from its first room and its habits.
fn can_be_reopened(recorded: Take) -> Bool {
  room = recorded.beats[0].room
  presets.all.any(preset => preset.room == room and preset.habits == recorded.habits)
    or (session.in_address is some(kept) and kept.is_start_of(recorded))
}

action copy_link() {
  skip if running

  (page, _) = window.location.href.cut('#')
  if await Clipboard.write("{page}#{link.write(session.setup)}") {
    toasts.show("Copied a link that plays this take from its start.", kind: :success)
  } else {
    toasts.show("This browser wouldn't copy it. The address bar has the link.", kind: :warning)
  }
}

pub view ShareButton() {
  <button class="ghost" on.click={copy_link()}><Icon name={icons.link}/>"Share"</button>
}
