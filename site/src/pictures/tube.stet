// The X-ray tube on its stand, which can be dragged around the cabinet.
import page
import ../rules/optics { Tube }
import ../rules/space { nearest }
import ../state/fitting
import ../state/machine
import ../state/viewing
import ./picture { from_side }

// Where the pointer and the tube were when it was picked up.
data Grip { pointer: Int, x: F64, y: F64, tube: Tube }

pub view XRayTube() {
  var grip: Grip? = none

  fn pick_up(event: PointerEvent) {
    if event.button != 0 or @grip is not none { return }

    // Otherwise the same press would start the ruler.
    event.stop_propagation()
    @grip = Grip {
      pointer: event.id,
      x: event.client_x,
      y: event.client_y,
      tube: fitting.current.tube,
    }
  }

  fn drag(event: PointerEvent) {
    if @grip is some(grip) and grip.pointer == event.id and page.rect("#cutaway svg") is some(box) {
      scale = viewing.frame(:cutaway).width / box.width
      forward = nearest((event.client_x - grip.x) * scale)
      down = nearest((event.client_y - grip.y) * scale)
      fitting.move_tube(grip.tube.moved(forward, down))
    }
  }

  fn let_go(event: PointerEvent) {
    if @grip?.pointer == event.id { @grip = none }
  }

  focus = from_side(fitting.current.tube.focus())

  <path class="stand" d="M{focus.text()} V311 m-22,0 h44"/>

  // A shape inside an <svg> ignores `touch-action`, so scrolling is stopped at the touch itself.
  <g
    class="tube"
    class.lit={machine.is_on}
    transform="translate({focus.text()})"
    on.touchstart.prevent={}
    on.pointerdown={pick_up(event)}
    on.pointermove={drag(event)}
    on.pointerup={let_go(event)}
    on.pointercancel={let_go(event)}
  >
    <rect class="terminals" x="-33" y="-5" width="66" height="10" rx="3"/>
    <circle class="bulb" r="20"/>
    <path class="electrodes" d="M-20,0 h9 M20,3 H5 M-2,6 l9,-9"/>
    <circle class="spark" r="3"/>
  </g>
}
