// Keeps the tape in the tab, through a reload and through leaving the page.
import router
import widgets/toasts
import ./music
import ./outline
import ./player
import ./reel
import ./snapshot { Snapshot }

live current = Snapshot {
  outline: outline.of(reel.tape),
  tuning: music.tuning,
  tempo: player.beats_a_minute,
  link: router.fragment(),
}

// If the page opened on a tape that the tab had kept, this was in the address as it was left.
pub var link_left: Text? = none

var has_warned = false

// The reel has replayed the tape already, unless it's damaged.
task resume {
  text = Storage.get(:session, snapshot.key) else return
  if snapshot.read(text) is some(kept) and kept.outline == @current.outline {
    @link_left = kept.link
    music.tune(kept.tuning)
    player.set_tempo(kept.tempo)
  } else {
    toasts.show("This tab's tape was damaged, so a new one has begun.", kind: :error, duration: 0s)
  }
}

// A phone may end the page at any moment, so nothing is left for later.
task keep {
  restart on @current

  if Storage.set(:session, snapshot.key, snapshot.write(@current)) or @has_warned { return }
  @has_warned = true
  toasts.show(
    "The tape can't be kept in this browser, so a reload may lose it.",
    kind: :warning,
    duration: 0s,
  )
}
