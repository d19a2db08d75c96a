// The beam, and the exposure that it runs up.
import storage
import ../rules/exposure { Beam, Exposure, pulses_per_second }
import ./fitting

pub var beam = Beam.off
pub live is_on = @beam == :on

// It's saved, since even a reload mustn't lower it. The page keeps its own count too, in case the
// saved one is erased.
live saved = storage.slot("exposure", Exposure())
pub var spent = @saved.value

pub fn switch_beam(to: Beam) { @beam = to }

// The first pulse comes at once, so that even the briefest look has a price.
task fire_pulses {
  run while @is_on

  loop {
    (seen, state, depth) = (@spent, @beam, fitting.current.tube.depth)
    @saved.change(it => {
      it.catch_up(seen)
      it.pulse(state, depth)
    })

    await sleep(1s / pulses_per_second)
  }
}

task follow_saved_count {
  restart on @saved.value

  @spent.catch_up(@saved.value)
}

// Nobody can be looking at a hidden tab.
task switch_off_when_hidden {
  loop {
    await Window.wait_for(["visibilitychange"])
    if not Window.is_visible() { @beam = :off }
  }
}
