// The cat's rules, as a sentence with choices in it.
import ./habits { Cat, Cue, Habits, Pick, Side, longest_reach }
import ./player
import ./recital
import ./reel
import ./room { bin_capacity }
import ./stage

fn set_cat(cat: Cat) { player.set_habits(Habits { ..player.habits, cat }) }

pub view CatRules() {
  // No control here can change the room.
  claim never uses reel.change except [player.set_habits]

  live cat = stage.habits.cat

  <section class="panel" aria-label="The cat's rules">
    <h2>"The cat's rules"</h2>
    <p class="sentence">
      "With at least "
      <select
        aria-label="Notes that wake the cat"
        value={@cat.wakes_at}
        disabled={recital.is_playing}
        on.change={set_cat(Cat { ..@cat, wakes_at: value })}
      >
        for count in 1..=bin_capacity {
          <option value="{count}">{count.with_noun("note", "notes")}</option>
        }
      </select>
      " in the bin she's awake, and "
      <select
        aria-label="When the cat paws"
        value={@cat.cue}
        disabled={recital.is_playing}
        on.change={set_cat(Cat { ..@cat, cue: value })}
      >
        for cue in Cue.all { <option value={cue.name}>{cue.label}</option> }
      </select>
      " she paws the "
      <select
        aria-label="Which note the cat paws"
        value={@cat.pick}
        disabled={recital.is_playing}
        on.change={set_cat(Cat { ..@cat, pick: value })}
      >
        for pick in Pick.all { <option value={pick.name}>{pick.name}</option> }
      </select>
      " one "
      <select
        aria-label="How far the cat paws"
        value={@cat.reach}
        disabled={recital.is_playing}
        on.change={set_cat(Cat { ..@cat, reach: value })}
      >
        for tiles in 1..=longest_reach {
          <option value="{tiles}">{tiles.with_noun("tile", "tiles")}</option>
        }
      </select>
      " "
      <select
        aria-label="Which way the cat paws"
        value={@cat.side}
        disabled={recital.is_playing}
        on.change={set_cat(Cat { ..@cat, side: value })}
      >
        for side in Side.all { <option value={side.name}>{side.label}</option> }
      </select>
      " if that tile is bare."
    </p>
  </section>
}
