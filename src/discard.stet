// Discards generations, and takes them back. One that's set aside keeps its file and its place in
// the ledger, so sweeps and receipts reach it as they do any other.
import ./ledger { Number }
import ./problem { Problem }
import ./vault { Vault }

pub fn discard(edit store: Vault, number: Number, is_for_good: Bool) {
  if not is_for_good and is_worth_keeping(store, number) {
    store.set_aside(number)
    delete_displaced(edit store) catch e {
      fail Problem("generation {number} is set aside, but the one before it wasn't deleted: {e}")
    }
  } else {
    store.delete_generation(number, is_named: true)
  }

  Console.print("Discarded generation {number}.")
}

fn is_worth_keeping(store: Vault, number: Number) -> Bool {
  if store.ledger.set_aside == number { return true }
  if store.is_withheld(number) { return false }
  advice = "Try again, or discard it with --for-good"
  store.is_sound(number) else fail Problem("the disk failed to read generation {number}. {advice}")
}

// Deletes what was set aside until another took its place. A killed discard may have left that.
pub fn delete_displaced(edit store: Vault) {
  for number in store.ledger.displaced() { store.delete_generation(number) }
}

// Even one that's listed already is saved, since an earlier run may have died before the sync.
pub fn undiscard(edit store: Vault, number: Number) {
  var ledger = copy store.ledger
  if ledger.set_aside == number {
    ledger.take_back(number, Clock.now())
  } else if not store.numbers().has(number) {
    fail Problem("generation {number} isn't set aside")
  }

  store.save_ledger(ledger)
  Console.print("Generation {number} is back.")
}
