// The child who's fitted while the shop is closed. While it's open she waits here, with her
// settings just as they were left.
import ../rules/optics { Tube }
import ../rules/setup { Curl, HalfSizes, Setup, Sole }
import ./linking

pub var settings = linking.read_address()
pub var is_thumb_down = false

pub fn try_on(size: HalfSizes) { change_to(Setup { ..@settings, size }) }

pub fn set_sole(sole: Sole) { change_to(Setup { ..@settings, sole }) }

pub fn move_tube(tube: Tube) { change_to(Setup { ..@settings, tube }) }

pub fn set_curl(curl: Curl) { change_to(Setup { ..@settings, curl }) }

pub fn toggle_thumb() { @is_thumb_down = not @is_thumb_down }

pub fn lift_thumb() { @is_thumb_down = false }

// Until a setting changes, the address stays as it was opened.
fn change_to(setup: Setup) {
  if setup == @settings { return }
  @settings = setup
  linking.write_address(setup)
}

task follow_history {
  loop { @settings = await linking.next_step() }
}
