// Scrolls the page for a button. That brings something else under the finger, so a shield covers
// the spot for a moment, and takes the second half of a double tap.
import browser

const shield_time = 500ms

// The spot, in pixels from the top left corner of what's on the screen.
var shielded: (F64, F64)? = none

// Brings the room back into view from further down the page, with the focus where Space is of use.
pub fn return_to_room(click: PointerEvent) {
  Window.focus("play")
  Window.scroll_into_view("room")
  shield(click)
}

pub fn go_to_songbook(click: PointerEvent) {
  Window.scroll_to("songbook")
  Window.focus("songbook")
  shield(click)
}

action shield(click: PointerEvent) {
  restart if running

  @shielded = spot_of(click)
  await sleep(shield_time)
  @shielded = none
}

fn spot_of(click: PointerEvent) -> (F64, F64)? {
  // A click that's made by a key has none.
  if click.click_count == 0 { return none }
  (left, top) = pan()
  (click.client_x - left, click.client_y - top)
}

// A page that's been pinched larger shows only part of its window, and a scroll can move that part.
fn pan() -> (F64, F64) {
  shown = window.visual_viewport else return (0.0, 0.0)
  (shown.offset_left, shown.offset_top)
}

pub view Shield() {
  if @shielded is some((x, y)) { <Patch x={x} y={y}/> }
}

view Patch(x: F64, y: F64) {
  var panned = pan()

  task follow_pan { window.visual_viewport?.on_scroll(_ => @panned = pan()) }

  // By default a press would take the focus, and a finger that lifts late would click what's below.
  <div
    class="shield"
    style.left="{x + @panned.0}px"
    style.top="{y + @panned.1}px"
    on.mousedown.prevent={}
    on.touchstart.prevent={}
  ></div>
}
