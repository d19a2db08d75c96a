// The stars that have been won. The page keeps its own too, in case the saved ones fall behind.
import json
import page { StorageArea }
import storage
import ../rules/challenge { Challenge }
import ../rules/progress { Progress }

const storage_key = "progress"

// Only the spare outlasts a browser that's killed.
live saved = storage.slot(storage_key, Progress(), from_text: read_stars)
live spare = storage.slot(storage_key, Progress(), from_text: read_stars, area: :unsent)
pub var earned = stored_stars(:local)

// Damaged text counts as no stars, so that the slot sees a need to save them again.
fn read_stars(text: Str) -> Progress? { json.try_decode<Progress>(text) else Progress() }

// This doesn't ask the slot, which stops following the storage once a save has failed.
fn stored_stars(area: StorageArea) -> Progress {
  text = Storage.get(area, storage_key) else return Progress()
  read_stars(text) else Progress()
}

pub fn give(challenge: Challenge) {
  @earned.add(challenge)
  reconcile()
}

// Gives the page and the storage each other's stars.
pub fn reconcile() {
  (local, unsent) = (stored_stars(:local), stored_stars(:unsent))
  @earned.catch_up(local)
  @earned.catch_up(unsent)
  if not local.covers(@earned) or @saved.has_failed { save(:local, @earned) }
  if not unsent.covers(@earned) or @spare.has_failed { save(:unsent, @earned) }
}

fn save(area: StorageArea, stars: Progress) {
  if area == :unsent { @spare.set(stars) } else { @saved.set(stars) }
}

task follow_saved_stars {
  restart on @saved.value, @spare.value

  reconcile()
}
