// Keeps the bests in the browser, where all its tabs share them. This doesn't use a storage.slot,
// which stops following the other tabs once one of its own saves has been refused.
import json
import page { Storage }
import storage
import ./rules/bests { Bests }
import ./rules/stars { Outcome }

const storage_key = "bests"

// All that this page has read or earned. It only ever gets better, whatever becomes of the saved
// copy.
pub var known = Bests()

// Whether the latest save was refused.
pub var is_refused = false

live other_tabs = storage.watch(storage_key, on.outside_change: catch_up())

// Takes in whatever has been saved, by an earlier visit or by another tab, if it can be read.
pub fn catch_up() {
  text = Storage.get(:local, storage_key) else return
  saved = json.try_decode<Bests>(text) else return
  @known.merge(saved)

  // A browser has no lock on its storage, so a tab that saved at the same moment may have wiped out
  // a best of ours.
  if @known != saved { save() }
}

// Returns true for a new best.
pub fn count(outcome: Outcome) -> Bool {
  catch_up()
  is_new_best = @known.count(outcome)
  if is_new_best or @is_refused { save() }
  is_new_best
}

fn save() {
  @is_refused = not Storage.set(:local, storage_key, json.encode(@known))
}
