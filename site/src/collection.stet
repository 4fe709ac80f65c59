// What's in the bin, and how the collection is split between there and the floor.
import ./pieces { Swatch }
import ./room { Color, bin_capacity }
import ./stage

pub view Collection() {
  live room = stage.now.room
  live on_floor = Color.all.sum(color => @room.on_floor(color))

  <section class="panel collection" aria-label="The bin">
    <header>
      <h2>"The bin"</h2>
      <p class="sum">
        "{@room.bin.size} in here + {@on_floor} on the floor = "
        <strong>{@room.note_count().with_noun("note", "notes")}</strong>
      </p>
    </header>
    <ol
      class="bin"
      tabindex="0"
      aria-label="The bin, oldest note first"
      data-tip="The oldest note is on the left. A full bin swallows nothing."
    >
      for slot in 0..bin_capacity {
        <li>
          if @room.bin.get(slot) is some(color) {
            <Swatch color={color}/><span class="sr-only">{color.label}</span>
          }
        </li>
      }
    </ol>
    <ul
      class="tally"
      tabindex="0"
      data-tip="In the bin + on the floor"
      aria-label="Each color's notes in the bin, plus those on the floor"
    >
      for color in Color.all {
        <li>
          <Swatch color={color}/><span class="sr-only">"{color.label} "</span>
          "{@room.in_bin(color)}+{@room.on_floor(color)}"
        </li>
      }
    </ul>
  </section>
}
