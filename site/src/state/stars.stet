// The stars that have been won. The page keeps its own too, in case the saved ones fall behind.
import json
import storage
import ../rules/challenge { Challenge }
import ../rules/progress { Progress }

const storage_key = "progress"

live saved = storage.slot(storage_key, Progress(), from_text: read_stars)
pub var earned = stored_stars()

// Damaged text counts as no stars, so that the slot sees a need to save them again.
fn read_stars(text: Str) -> Progress? { json.try_decode<Progress>(text) else Progress() }

// This doesn't ask the slot, which stops following the storage once a save has failed.
fn stored_stars() -> Progress {
  text = Storage.get(:local, storage_key) else return Progress()
  read_stars(text) else Progress()
}

pub fn give(challenge: Challenge) {
  @earned.add(challenge)
  reconcile()
}

// Gives the page and the storage each other's stars.
pub fn reconcile() {
  stored = stored_stars()
  if not @earned.covers(stored) { @earned.catch_up(stored) }
  if not stored.covers(@earned) or @saved.has_failed { save(@earned) }
}

fn save(stars: Progress) { @saved.set(stars) }

task follow_saved_stars {
  restart on @saved.value

  reconcile()
}
