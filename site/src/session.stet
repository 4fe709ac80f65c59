// Keeps the tape in the tab, through a reload and through leaving the page.
import router
import widgets/toasts
import ./music
import ./outline
import ./player
import ./recital
import ./reel
import ./snapshot { Snapshot }

live current = Snapshot {
  outline: outline.of(reel.tape),
  tuning: music.tuning,
  tempo: player.beats_a_minute,
  link: router.fragment(),
}

// If the page opened on a tape that the tab had kept, this was in the address as it was left.
pub var link_left: Text? = none

// What the tab had stored when this page last read or wrote it.
var stored = Storage.get(:session, snapshot.key)

var last_seen = @current.outline
var has_warned = false

// The reel has replayed the tape already, unless it's damaged.
task resume {
  text = @stored else return
  if snapshot.read(text) is some(kept) and kept.outline == @current.outline {
    @link_left = kept.link
    restore_sound(kept)
  } else {
    toasts.show("This tab's tape was damaged, so a new one has begun.", kind: :error, duration: 0s)
  }
}

fn restore_sound(kept: Snapshot) {
  music.tune(kept.tuning)
  player.set_tempo(kept.tempo)
}

// A phone may end the page at any moment, so nothing is left for later.
task keep {
  restart on @current

  // Only reel.stet could get round the proofs. If it ever does, a reload still has the floors.
  if not @current.outline.continues(@last_seen) { panic("the tape has lost a recorded floor") }
  @last_seen = @current.outline

  text = snapshot.write(@current)
  if Storage.set(:session, snapshot.key, text) {
    @stored = text
  } else if not @has_warned {
    @has_warned = true
    toasts.show(
      "The tape can't be kept in this browser, so a reload may lose it.",
      kind: :warning,
      duration: 0s,
    )
  }
}

// A browser may put a page that's left to sleep, and wake it at Back. The tab may have loaded the
// page again in between, and recorded more.
task sleep_while_away {
  loop {
    await Window.wait_for(["pagehide"])
    player.pause()
    recital.stop()
    await Window.wait_for(["pageshow"])
    text = Storage.get(:session, snapshot.key) else continue
    if text != @stored and snapshot.read(text) is some(kept) {
      reel.change((edit tape) => _ = kept.outline.replay_onto(edit tape))
      restore_sound(kept)
    }
  }
}
