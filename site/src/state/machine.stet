// The beam, and the timer that fires its pulses.
import ../rules/exposure { Beam, pulses_per_second }
import ./fitting
import ./metering
import ./saving

// If a pulse is later than this, the device was asleep and nobody was looking.
const most_lateness = 5s

// The beam isn't a var, which any code here could set. It's on just while its timer runs.
pub fn beam() -> Beam {
  if fire_pulses.running { :on } else { :off }
}

pub live is_on = beam() == :on

pub fn switch_on() {
  // It leaves nothing behind that could start the beam again later.
  claim fire_pulses.calls.size == 1

  fire_pulses()
}

pub fn switch_off() { fire_pulses.stop() }

// The first pulse comes at once, so that even the briefest look has a price. A slow device's
// timer is late, so it may owe several.
action fire_pulses() {
  skip if running

  claim before metering.pulse(state, _) { last beam returned state }
  claim before metering.pulse(_, depth) {
    last fitting.current returned setup and setup.tube.depth == depth
  }

  var due = Clock.monotonic()
  loop {
    now = Clock.monotonic()
    if now - due > most_lateness { due = now }
    saving.reconcile_count()
    while due <= now {
      metering.pulse(beam(), fitting.current.tube.depth)
      due += 1s / pulses_per_second
    }

    saving.reconcile_count()
    await sleep(due - now)
  }
}

// Nobody can be looking at a hidden tab.
task switch_off_when_hidden {
  loop {
    await Window.wait_for(["visibilitychange"])
    if not Window.is_visible() { switch_off() }
  }
}
