// The ruler, and the drag that lays it somewhere new.
import ../pictures/picture { Picture }
import ../pictures/shapes { Spot }
import ../pictures/span { Span, across_gap, landmarks }
import ./clerking
import ./fitting
import ./machine
import ./viewing

// These are in pixels.
const least_drag = 3.0
const snap_reach = 8.0

// `drawn` is none until the pointer has moved, so that a tap on a bone leaves the ruler alone.
data Drag { pointer: Int, picture: Picture, start: Spot, drawn: Span? = none }

pub var is_out = false
var laid = Map<Picture, Span>()
var drag: Drag? = none

pub fn toggle() {
  @is_out = not @is_out
  @laid = Map()
  @drag = none
  viewing.zoom_to(if @is_out { :toes } else { :foot })
}

// There's nothing to measure on a dark screen, and in a closed shoe the ruler would find the toe.
pub fn can_measure(picture: Picture) -> Bool {
  @is_out and (if picture == :screen { machine.is_on } else { not clerking.is_covered })
}

fn moved_in(picture: Picture) -> Span? {
  if @drag is some(drag) and drag.picture == picture and drag.drawn is some(drawn) { return drawn }
  @laid.get(picture)
}

// The ruler rests on a picture's gap until it's been moved.
pub fn is_resting(picture: Picture) -> Bool { moved_in(picture) is none }

pub fn span_in(picture: Picture) -> Span {
  moved_in(picture) else across_gap(picture, fitting.current)
}

pub fn press(picture: Picture, event: PointerEvent) {
  if not can_measure(picture) or event.button != 0 or @drag is not none { return }
  @drag = Drag { pointer: event.id, picture, start: viewing.spot_under(picture, event) }
}

pub fn move(event: PointerEvent) {
  if edit @drag is some(drag) and drag.pointer == event.id {
    rough = Span { from: drag.start, to: viewing.spot_under(drag.picture, event) }
    pixel = viewing.frame(drag.picture).width / event.width
    if drag.drawn is none and rough.from.distance_to(rough.to) < least_drag * pixel { return }
    marks = landmarks(drag.picture, fitting.current, machine.beam())
    drag.drawn = rough.snapped(marks, snap_reach * pixel)
  }
}

pub fn release(event: PointerEvent) {
  if @drag is some(drag) and drag.pointer == event.id and drag.drawn is some(drawn) {
    @laid[drag.picture] = drawn
  }

  cancel(event)
}

pub fn cancel(event: PointerEvent) {
  if @drag?.pointer == event.id { @drag = none }
}

// An arrow key moves the ruler's far end by a millimeter, or with Shift its zero.
pub fn nudge(picture: Picture, event: KeyEvent) {
  if not can_measure(picture) or event.ctrl or event.alt or event.meta { return }
  (right, down) = match event.key {
    "ArrowLeft" => (-1.0, 0.0)
    "ArrowRight" => (1.0, 0.0)
    "ArrowUp" => (0.0, -1.0)
    "ArrowDown" => (0.0, 1.0)
    else => return
  }

  event.prevent_default()
  var moved = span_in(picture)
  edit end = if event.shift { moved.from } else { moved.to }
  end.x += right
  end.y += down
  @laid[picture] = moved
}
