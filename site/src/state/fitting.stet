// The one setup, and the one foot, that the whole page draws.
import ../rules/foot { pose }
import ../rules/optics { Tube }
import ../rules/setup { Curl, HalfSizes, Setup, Sole }
import ./clerking
import ./linking { set_usual }

var is_usual_thumb_down = false

pub var is_wiggling = not Window.matches_media("(prefers-reduced-motion: reduce)")
var wiggle = 0.0

pub live current = clerking.today?.setup() else linking.usual

pub live is_thumb_down = if clerking.today is some(day) {
  day.thumb == :down
} else {
  @is_usual_thumb_down
}

pub live posed = pose(@current, if @is_wiggling { @wiggle } else { none })

pub fn try_on(size: HalfSizes) {
  if clerking.is_open { clerking.try_on(size) } else { set_usual(Setup { ..linking.usual, size }) }
}

pub fn move_tube(tube: Tube) {
  if clerking.is_open {
    clerking.move_tube(tube)
  } else {
    set_usual(Setup { ..linking.usual, tube })
  }
}

// A customer's sole and curl are her own, so these two are for the usual child.
pub fn set_sole(sole: Sole) { set_usual(Setup { ..linking.usual, sole }) }

pub fn set_curl(curl: Curl) { set_usual(Setup { ..linking.usual, curl }) }

pub fn set_wiggling(is_on: Bool) { @is_wiggling = is_on }

pub fn toggle_thumb() {
  if clerking.is_open {
    clerking.toggle_thumb()
  } else {
    @is_usual_thumb_down = not @is_usual_thumb_down
  }
}

pub fn lift_usual_thumb() { @is_usual_thumb_down = false }

task wiggle_toes {
  run while @is_wiggling

  loop {
    milliseconds = await Window.next_frame()
    @wiggle = milliseconds / 190.0
  }
}
