// The tools for changing the floor.
import icons { Icon }
import ./hand
import ./pieces { Swatch }
import ./player
import ./recital
import ./room { Color }
import ./stroke { Tool }

pub view Toolbox() {
  <div class="panel toolbox" role="group" aria-label="Tools">
    for color in Color.all {
      <ToolButton tool={:put(:note(color))} label="Place {color.name} notes">
        <Swatch color={color}/>
      </ToolButton>
    }
    <ToolButton tool={:put(:plant)} label="Place plants"><Icon name={icons.sprout}/></ToolButton>
    <ToolButton tool={:put(:bare)} label="Erase"><Icon name={icons.eraser}/></ToolButton>
    <ToolButton tool={:vacuum} label="Move and aim the vacuum"><Icon name={icons.cat}/></ToolButton>
    <hr/>
    <button
      class="ghost"
      aria-label="Scatter new notes"
      data-tip="Scatter new notes"
      disabled={recital.is_playing}
      on.click={player.scatter()}
    >
      <Icon name={icons.dices}/>
    </button>
    <button
      class="ghost"
      aria-label="Clear all notes"
      data-tip="Clear all notes"
      disabled={recital.is_playing}
      on.click={player.set_room(player.now.room.without_notes())}
    >
      <Icon name={icons.trash_2}/>
    </button>
  </div>
}

view ToolButton(tool: Tool, label: Str, children: view()) {
  <button
    class="ghost"
    aria-label={label}
    data-tip={label}
    aria-pressed={hand.tool == tool}
    on.click={hand.pick(tool)}
  >
    children()
  </button>
}
