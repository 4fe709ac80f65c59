// The table of the vacuum's habits.
import fields
import extra/data_table
import ./grid { Turn }
import ./habits { Bounce, Habit, Habits }
import ./pieces { Swatch }
import ./player
import ./recital
import ./reel
import ./room { Color }
import ./stage

data Row { color: Color }
Row is fields.Fields

fn set_habit(color: Color, habit: Habit) {
  player.set_habits(player.habits.with_habit(color, habit))
}

fn set_bounce(turn: Turn) {
  bounce = Bounce.of(turn) else return
  player.set_habits(Habits { ..player.habits, bounce })
}

pub view HabitTable() {
  live columns = [
    data_table.column("color", "At", sortable: false),
    data_table.column("turn", "It will", has_data: false),
    data_table.column("swallows", "Swallow", has_data: false),
  ]
  live table =
    data_table.table(Color.all.map(color => Row { color }), row => row.color.name, @columns)

  <section class="panel" aria-label="The vacuum's habits">
    <h2>"The vacuum's habits"</h2>
    <data_table.Table class="habits" table={@table} label="Habits for each color" cards={false}>
      view cell(row, field) { <Cell color={row.color} field={field}/> }
    </data_table.Table>
    <BounceChoice/>
  </section>
}

view BounceChoice() {
  // No control here can change the room.
  claim never uses reel.change except [player.set_habits]

  live bounce: Turn = stage.habits.bounce

  <label class="sentence">
    "At a wall or a plant it will "
    <select value={@bounce} disabled={recital.is_playing} on.change={set_bounce(value)}>
      for turn in Turn.all {
        if Bounce.of(turn) is not none { <option value={turn.name}>{turn.label}</option> }
      }
    </select>
  </label>
}

view Cell(color: Color, field: Str) {
  // No control here can change the room.
  claim never uses reel.change except [player.set_habits]

  live habit = stage.habits.at(color)

  match field {
    "color" => <span class="name">
      <Swatch color={color}/>{color.label}<small>{stage.tuning.scale.name_of(color)}</small>
    </span>
    "turn" => <select
      aria-label="Turn at {color.name}"
      value={@habit.turn}
      disabled={recital.is_playing}
      on.change={set_habit(color, Habit { ..@habit, turn: value })}
    >
      for turn in Turn.all { <option value={turn.name}>{turn.label}</option> }
    </select>
    else => <input
      type="checkbox"
      role="switch"
      aria-label="Swallow {color.name}"
      checked={@habit.swallows}
      disabled={recital.is_playing}
      on.change={set_habit(color, Habit { ..@habit, swallows: checked })}
    />
  }
}
