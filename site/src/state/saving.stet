// Saves the count and the stars, and takes in those that another tab or an earlier visit saved.
//
// Each has three copies. The page keeps its own, in case the saved ones are spoiled. One is saved
// in `:local`, and a spare in `:unsent`, since only that area outlasts a browser that's killed. To
// reconcile them is to raise all three to the best of them.
import json { Json }
import page { StorageArea }
import storage
import ../rules/exposure { Exposure }
import ../rules/progress { Progress }
import ./metering
import ./stars

const count_key = "exposure"
const stars_key = "progress"

// These are written out, since Stet guards a slot's key against renaming only if it's a constant.
live saved_count = storage.slot(count_key, Exposure(), read(_, Exposure()))
live spare_count = storage.slot(count_key, Exposure(), read(_, Exposure()), area: :unsent)
live saved_stars = storage.slot(stars_key, Progress(), read(_, Progress()))
live spare_stars = storage.slot(stars_key, Progress(), read(_, Progress()), area: :unsent)

// Damaged text counts as nothing. Otherwise the slot would hold on to its last good value, and
// would see no need to save that again.
fn read<T: Json + Copy + Owned>(text: Str, nothing: T) -> T? {
  json.try_decode<T>(text) else nothing
}

// This doesn't ask the slot, which stops following the storage once a save has failed.
fn stored<T: Json + Copy + Owned>(area: StorageArea, key: Str, nothing: T) -> T {
  text = Storage.get(area, key) else return nothing
  read(text, nothing) else nothing
}

// The count and the stars take the same steps below. Each has its own code for them, since the
// claims here and in app.stet name the very calls that take a count to the meter and back.
pub fn reconcile_count() {
  earlier = metering.spent().sparks
  metering.catch_up(stored_count(:unsent))
  reconcile_count_with(:local, @saved_count.has_failed)
  reconcile_count_with(:unsent, @spare_count.has_failed)

  // The prover can't follow a var across a save.
  if metering.spent().sparks < earlier { panic("the exposure fell") }
}

fn reconcile_count_with(area: StorageArea, has_failed: Bool) {
  // It never saves over a higher count.
  claim before save_count(to, count) {
    last stored_count(to) returned found and found.sparks <= count.sparks
  }

  kept = stored_count(area)
  metering.catch_up(kept)
  if kept != metering.spent() or has_failed { save_count(area, metering.spent()) }
}

fn stored_count(area: StorageArea) -> Exposure {
  claim result.sparks == 0
    or any Storage.get(_, key) returned some(found) {
      key == "exposure" and json.try_decode<Exposure>(found) == result
    }

  // It doesn't overlook a count that's there, which the page would then save over.
  claim any Storage.get(from, key) returned found {
    from == area
      and key == "exposure"
      and (if found is some(kept) and json.try_decode<Exposure>(kept) is some(count) {
        result == count
      })
  }

  stored(area, count_key, Exposure())
}

fn save_count(area: StorageArea, count: Exposure) {
  if area == :unsent { @spare_count.set(count) } else { @saved_count.set(count) }
}

fn reconcile_stars() {
  stars.catch_up(stored_stars(:unsent))
  reconcile_stars_with(:local, @saved_stars.has_failed)
  reconcile_stars_with(:unsent, @spare_stars.has_failed)
}

fn reconcile_stars_with(area: StorageArea, has_failed: Bool) {
  kept = stored_stars(area)
  stars.catch_up(kept)
  if not kept.covers(stars.earned) or has_failed { save_stars(area, stars.earned) }
}

fn stored_stars(area: StorageArea) -> Progress { stored(area, stars_key, Progress()) }

fn save_stars(area: StorageArea, won: Progress) {
  if area == :unsent { @spare_stars.set(won) } else { @saved_stars.set(won) }
}

fn reconcile_both() {
  reconcile_count()
  reconcile_stars()
}

// This also runs as the page starts, before anything is drawn.
task follow_changes {
  restart on @saved_count.value,
    @spare_count.value,
    @saved_stars.value,
    @spare_stars.value,
    stars.earned

  reconcile_both()
}

// Nothing tells the page when there's room again, or what it missed while it was frozen.
task keep_reconciling {
  loop {
    await sleep(1s)
    reconcile_both()
  }
}

// A save on "pagehide" would do too, but hangs the next test in the simulated browser.
task save_on_leaving {
  loop {
    await Window.wait_for(["beforeunload"])
    reconcile_both()
  }
}
