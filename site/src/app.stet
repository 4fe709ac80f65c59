// Cat on the Vacuum: a sequencer whose playhead rewrites its own score.
import ./player
import ./scene { Scene }
import ./sound_menu { SoundMenu }
import ./speaker { Speaker, WebSpeaker }

with Speaker = WebSpeaker {}

view Page() {
  <main>
    <h1>"Cat on the Vacuum"</h1>
    <SoundMenu/>
    <Scene/>
    <button class="primary" on.click={player.toggle()}>
      if player.is_playing { "Pause" } else { "Play" }
    </button>
  </main>
}
