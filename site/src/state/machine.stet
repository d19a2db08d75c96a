// The beam, and the exposure that it runs up.
import json
import storage
import ../rules/exposure { Beam, Exposure, pulses_per_second }
import ./fitting

pub var beam = Beam.off
pub live is_on = @beam == :on

// It's saved, since even a reload mustn't lower it. The page keeps its own count too, in case the
// saved one is erased.
live saved = storage.slot("exposure", Exposure(), from_text: read_count)
pub var spent = @saved.value

// Damaged text counts as zero. Otherwise the slot would hold on to its last good value, and would
// see no need to save that again.
fn read_count(text: Str) -> Exposure? { json.try_decode<Exposure>(text) else Exposure() }

pub fn switch_beam(to: Beam) { @beam = to }

// The first pulse comes at once, so that even the briefest look has a price.
task fire_pulses {
  run while @is_on

  loop {
    (seen, state, depth) = (@spent, @beam, fitting.current.tube.depth)
    @saved.change(it => {
      it.catch_up(seen)
      it.pulse(state, depth)
    })

    await sleep(1s / pulses_per_second)
  }
}

task follow_saved_count {
  restart on @saved.value

  @spent.catch_up(@saved.value)
}

// Brings the saved count up to the page's own.
fn save() {
  seen = @spent
  @saved.change(it => it.catch_up(seen))
}

// The saved count falls behind if a save fails or something else spoils it. Nothing tells the page
// when there's room again, so it keeps trying.
task mend_saved_count {
  restart on @saved.value, @saved.has_failed

  while @saved.has_failed or @saved.value.sparks < @spent.sparks {
    save()
    await sleep(1s)
  }
}

// The page may go before its next try, or may have missed a change while it was frozen.
task save_on_leaving {
  run while @spent.sparks > 0

  loop {
    await Window.wait_for(["visibilitychange", "pagehide"])
    save()
  }
}

// Nobody can be looking at a hidden tab.
task switch_off_when_hidden {
  loop {
    await Window.wait_for(["visibilitychange"])
    if not Window.is_visible() { @beam = :off }
  }
}
