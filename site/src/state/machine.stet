// The beam, and the saving of the exposure that it runs up.
import json
import page { StorageArea }
import storage
import ../rules/exposure { Beam, Exposure, pulses_per_second }
import ./fitting
import ./metering

const storage_key = "exposure"

// If a pulse is later than this, the device was asleep and nobody was looking.
const most_lateness = 5s

// The beam isn't a var, which any code here could set. It's on just while its timer runs.
pub fn beam() -> Beam {
  if fire_pulses.running { :on } else { :off }
}

pub live is_on = beam() == :on

// The count is saved, since even a reload mustn't lower it. The page keeps its own too, in case the
// saved one is erased. Only the spare outlasts a browser that's killed.
live saved = storage.slot(storage_key, Exposure(), from_text: read_count)
live spare = storage.slot(storage_key, Exposure(), from_text: read_count, area: :unsent)

// Damaged text counts as zero. Otherwise the slot would hold on to its last good value, and would
// see no need to save that again.
fn read_count(text: Str) -> Exposure? { json.try_decode<Exposure>(text) else Exposure() }

// This doesn't ask the slot, which stops following the storage once a save has failed.
fn stored_count(area: StorageArea) -> Exposure {
  claim result.sparks == 0
    or any Storage.get(_, key) returned some(found) {
      key == "exposure" and json.try_decode<Exposure>(found) == result
    }

  // It doesn't overlook a count that's there, which the page would then save over.
  claim any Storage.get(from, key) returned found {
    from == area
      and key == "exposure"
      and (if found is some(kept) and json.try_decode<Exposure>(kept) is some(count) {
        result == count
      })
  }

  text = Storage.get(area, storage_key) else return Exposure()
  read_count(text) else Exposure()
}

pub fn switch_on() {
  // It leaves nothing behind that could start the beam again later.
  claim fire_pulses.calls.size == 1

  fire_pulses()
}

pub fn switch_off() { fire_pulses.stop() }

// Raises the page's count and the two saved ones to the highest of them.
pub fn reconcile() {
  earlier = metering.spent().sparks
  metering.catch_up(stored_count(:unsent))
  reconcile_with(:local, @saved.has_failed)
  reconcile_with(:unsent, @spare.has_failed)

  // The prover can't follow a var across a save.
  if metering.spent().sparks < earlier { panic("the exposure fell") }
}

fn reconcile_with(area: StorageArea, has_failed: Bool) {
  // It never saves over a higher count.
  claim before save(to, count) {
    last stored_count(to) returned found and found.sparks <= count.sparks
  }

  stored = stored_count(area)
  metering.catch_up(stored)
  if stored != metering.spent() or has_failed { save(area, metering.spent()) }
}

fn save(area: StorageArea, count: Exposure) {
  if area == :unsent { @spare.set(count) } else { @saved.set(count) }
}

// The first pulse comes at once, so that even the briefest look has a price. A slow device's
// timer is late, so it may owe several.
action fire_pulses() {
  skip if running

  claim before metering.pulse(state, _) { last beam returned state }
  claim before metering.pulse(_, depth) {
    last fitting.current returned setup and setup.tube.depth == depth
  }

  var due = Clock.monotonic()
  loop {
    now = Clock.monotonic()
    if now - due > most_lateness { due = now }
    reconcile()
    while due <= now {
      metering.pulse(beam(), fitting.current.tube.depth)
      due += 1s / pulses_per_second
    }

    reconcile()
    await sleep(due - now)
  }
}

task follow_saved_count {
  restart on @saved.value, @spare.value

  reconcile()
}

// Nobody can be looking at a hidden tab.
task switch_off_when_hidden {
  loop {
    await Window.wait_for(["visibilitychange"])
    if not Window.is_visible() { switch_off() }
  }
}
