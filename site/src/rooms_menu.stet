// The menu of rooms to start from.
import icons { Icon }
import widgets/menus
import ./player
import ./presets
import ./recital

pub view RoomsMenu() {
  <menus.Menu class="ghost" disabled={recital.is_playing}>
    view label() { <Icon name={icons.door_open}/>"Rooms" }
    for preset in presets.all {
      <menus.MenuItem aria-label={preset.name} on.click={player.load(preset.room, preset.habits)}>
        <Entry name={preset.name} blurb={preset.blurb}/>
      </menus.MenuItem>
    }
    <hr/>
    <menus.MenuItem aria-label="Surprise me" on.click={player.surprise()}>
      <Entry name="Surprise me" blurb="Random notes and random habits"/>
    </menus.MenuItem>
  </menus.Menu>
}

view Entry(name: Str, blurb: Str) {
  <span class="entry">{name}<small class="muted">{blurb}</small></span>
}
