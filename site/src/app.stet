// Cat on the Vacuum: a sequencer whose playhead rewrites its own score.
import widgets/dialog
import widgets/toasts
import widgets/tooltips
import ./cat_rules { CatRules }
import ./collection { Collection }
import ./cover { Cover }
import ./deck { Deck }
import ./habit_table { HabitTable }
import ./help { HelpButton }
import ./keys
import ./loops { LoopPanel }
import ./player
import ./recital
import ./reel
import ./rooms_menu { RoomsMenu }
import ./scene { Scene }
import ./scrolling { Shield }
import ./session
import ./sharing { ShareButton }
import ./shelf
import ./song_panel { NowPlaying, SongPanel }
import ./songbook_panel { SongbookButton, SongbookPanel }
import ./sound_menu { SoundMenu }
import ./speaker { Speaker, WebSpeaker }
import ./tape { Tape }
import ./toolbox { Toolbox }

with Speaker = WebSpeaker {}

// The page makes one tape, as it opens, so there's no other to put in its place.
claim never uses Tape.new except [session.first_tape]

// No groove is deleted unless the listener has been asked, and has agreed.
claim before shelf.delete(_) { dialog.confirm returned true }

view Page() {
  <div class="page dark" style.--beat="{player.beat_length.ms()}ms" on.keydown={keys.press(event)}>
    <Masthead/>
    <main>
      <div class="stage">
        <div class="workbench">
          <Toolbox/>
          <div class="picture">
            <Scene/>
            if reel.tape.place_count() == 1 and not recital.is_playing {
              <p class="invitation">"Press Play, then draw on the floor"</p>
            }
            <Cover/>
          </div>
        </div>
        <Deck/>
      </div>
      <aside>
        if recital.current is some(current) {
          <NowPlaying current={current}/>
        } else {
          <LoopPanel/>
        }
        <Collection/>
        <HabitTable/>
        <CatRules/>
      </aside>
      <SongbookPanel/>
      <SongPanel/>
    </main>
    <Shield/>
    <dialog.ConfirmDialog/>
    <toasts.ToastList/>
    <tooltips.Tooltips/>
  </div>
}

view Masthead() {
  <header>
    <h1>"Cat on the Vacuum"</h1>
    <p>"The vacuum eats the tune. The cat puts it back wrong."</p>
    <div class="actions">
      <RoomsMenu/>
      <SongbookButton/>
      <SoundMenu/>
      <ShareButton/>
      <HelpButton/>
    </div>
  </header>
}
