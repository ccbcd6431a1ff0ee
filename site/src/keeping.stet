// Keeps the bests in the browser, where all its tabs share them.
import storage
import ./rules/bests { Bests }
import ./rules/stars { Outcome }

// All that this page has read or earned. It only ever gets better, whatever becomes of the saved
// copy.
pub var known = Bests()

live saved = storage.slot("bests", Bests(), shows_notice: false, on.outside_change: catch_up())

// Takes in whatever has been saved, by an earlier visit or by another tab.
pub fn catch_up() {
  @saved.read_again()
  @known.merge(@saved.value)
}

// Returns true for a new best.
pub fn count(outcome: Outcome) -> Bool {
  catch_up()
  if not @known.count(outcome) { return false }
  latest = copy @known
  @saved.change(it => it.merge(latest))
  true
}
