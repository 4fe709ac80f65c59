// The popover that sets the scale, the instrument, the speed and the volume.
import icons { Icon }
import widgets/floating
import widgets/menus
import ./music
import ./player
import ./recital
import ./score { Instrument, Scale, Tuning, fastest, slowest }

pub view SoundMenu() {
  <menus.Popover
    class="ghost"
    popup_label="Sound settings"
    placement={floating.Placement { align: :end }}
  >
    view label() {
      <Icon name={if music.volume == 0 { icons.volume_x } else { icons.volume_2 }}/>
      "Sound"
    }
    <div class="stack">
      <label>
        "Scale"
        <select
          value={music.tuning.scale}
          on.change={music.tune(Tuning { ..music.tuning, scale: value })}
        >
          for scale in Scale.all { <option value={scale.name}>{scale.label}</option> }
        </select>
      </label>
      <label>
        "Instrument"
        <select
          value={music.tuning.instrument}
          on.change={music.tune(Tuning { ..music.tuning, instrument: value })}
        >
          for instrument in Instrument.all {
            <option value={instrument.name}>{instrument.label}</option>
          }
        </select>
      </label>
      if recital.is_playing {
        <small class="muted">"Those two are the tape's. Each part of the song has its own."</small>
      }
      <label>
        "Speed: {player.beats_a_minute} beats a minute"
        <input
          type="range"
          aria-label="Speed"
          min={slowest}
          max={fastest}
          step="20"
          value={player.beats_a_minute}
          on.input={player.set_tempo(value)}
        />
      </label>
      <label>
        "Volume"
        <input
          type="range"
          min="0"
          max="100"
          value={music.volume}
          on.input={music.set_volume(value)}
        />
      </label>
    </div>
  </menus.Popover>
}
