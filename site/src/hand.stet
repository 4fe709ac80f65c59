// The tool that's been picked, and the stroke that's being made. A stroke only changes the room
// when it's finished, so it's one take, and one that's interrupted leaves no trace.
import ./grid { Heading, Spot, toward }
import ./music
import ./player
import ./recital
import ./stroke { Stroke, Tool }

pub var tool = Tool.put(:note(:red))
pub var unfinished: Stroke? = none

// The tile that the keyboard is on.
pub var cursor: Spot = 0

// Only the finger that began a stroke can go on with it, finish it or lose it.
var pointer_id = 0

pub fn pick(chosen: Tool) {
  @tool = chosen
  sound_tool()
}

pub fn press(pointer: Int, spot: Spot) {
  if recital.is_playing { return }
  if @unfinished is not none and pointer != @pointer_id { return }
  @pointer_id = pointer
  @unfinished = Stroke { tool: @tool, spots: [spot] }
  @cursor = spot
  sound_tool()
}

pub fn drag(pointer: Int, spot: Spot) {
  if pointer != @pointer_id { return }
  if edit @unfinished is some(begun) { begun.drag_to(spot) }
}

pub fn release(pointer: Int) {
  if pointer != @pointer_id { return }
  if @unfinished.take() is some(finished) { apply(finished) }
}

pub fn lose(pointer: Int) {
  if pointer == @pointer_id { cancel() }
}

pub fn cancel() { @unfinished = none }

// A button that's let go in another window may never be reported.
task cancel_when_away {
  loop {
    await Window.wait_for(["blur"])
    cancel()
  }
}

pub fn move_cursor(heading: Heading) { @cursor = toward(@cursor, heading, 1) else @cursor }

pub fn tap_cursor() {
  if recital.is_playing { return }
  apply(Stroke { tool: @tool, spots: [@cursor] })
  sound_tool()
}

fn apply(finished: Stroke) { player.set_room(finished.applied_to(player.now.room)) }

fn sound_tool() {
  if @tool is :put(:note(color)) { music.play_note(color) }
}
