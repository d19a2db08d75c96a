// The one setup, and the one foot, that the whole page draws. They're those of whoever is being
// fitted.
import ../rules/day { Day }
import ../rules/foot { pose }
import ../rules/optics { Tube }
import ../rules/setup { HalfSizes }
import ./clerking
import ./usual_child

type Fitted = usual_child | customer(Day)

live fitted: Fitted = if clerking.today is some(day) { :customer(day) } else { :usual_child }

pub live current = match @fitted {
  :usual_child => usual_child.settings
  :customer(day) => day.setup()
}

pub live is_thumb_down = match @fitted {
  :usual_child => usual_child.is_thumb_down
  :customer(day) => day.thumb == :down
}

// There's no such function for the sole or the curl, since only the usual child's can be set.
pub fn try_on(size: HalfSizes) {
  match @fitted {
    :usual_child => usual_child.try_on(size)
    :customer(_) => clerking.try_on(size)
  }
}

pub fn move_tube(tube: Tube) {
  match @fitted {
    :usual_child => usual_child.move_tube(tube)
    :customer(_) => clerking.move_tube(tube)
  }
}

pub fn toggle_thumb() {
  match @fitted {
    :usual_child => usual_child.toggle_thumb()
    :customer(_) => clerking.toggle_thumb()
  }
}

pub var is_wiggling = not Window.matches_media("(prefers-reduced-motion: reduce)")
var wiggle = 0.0

pub live posed = pose(@current, if @is_wiggling { @wiggle } else { none })

pub fn set_wiggling(is_on: Bool) { @is_wiggling = is_on }

task wiggle_toes {
  run while @is_wiggling

  loop {
    milliseconds = await Window.next_frame()
    @wiggle = milliseconds / 190.0
  }
}
