// The one setup, and the one foot, that the whole page draws.
import ../rules/foot { pose }
import ../rules/optics { Tube }
import ../rules/setup { Setup }

pub var current = Setup {}
pub var is_wiggling = not Window.matches_media("(prefers-reduced-motion: reduce)")
pub var is_thumb_down = false
var wiggle = 0.0

pub live posed = pose(@current, if @is_wiggling { @wiggle } else { none })

pub fn change_to(changed: Setup) { @current = changed }

pub fn move_tube(tube: Tube) { @current.tube = tube }

pub fn set_wiggling(is_on: Bool) { @is_wiggling = is_on }

pub fn toggle_thumb() { @is_thumb_down = not @is_thumb_down }

task wiggle_toes {
  run while @is_wiggling

  loop {
    milliseconds = await Window.next_frame()
    @wiggle = milliseconds / 190.0
  }
}
