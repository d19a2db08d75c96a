// The shop's buttons change the page under the pointer. So for a moment after one is pressed, a
// clear shield lies over that place, and takes the second half of a double click or tap.

var pressed_at: (F64, F64)? = none

pub fn raise_shield(event: PointerEvent) {
  // A press by key has no place.
  if event.click_count > 0 { cover(event.client_x, event.client_y) }
}

action cover(x: F64, y: F64) {
  restart if running

  @pressed_at = (x, y)
  await sleep(500ms)
  @pressed_at = none
}

pub view Shield() {
  (x, y) = @pressed_at else return

  // A mouse would move the focus, and a finger that's lifted late would tap what's underneath.
  <div style.left="{x}px" style.top="{y}px" on.mousedown.prevent={} on.touchstart.prevent={}></div>
}
