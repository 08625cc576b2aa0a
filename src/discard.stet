// Discards generations, and takes them back. One that's set aside keeps its file and its place in
// the ledger, so sweeps and receipts reach it as they do any other.
import ./ledger { Number }
import ./problem { Problem }
import ./vault { Vault }

pub fn discard(edit store: Vault, number: Number, is_for_good: Bool) {
  // A plain discard never deletes its own generation.
  claim before Vault.delete_generation(_, deleted, _) { deleted != number or is_for_good }

  // Nor does it mark one as discarded, which the mirrors would act on, unless it can be taken back.
  claim if not is_for_good and store.ledger.discarded.has(number) {
    store.ledger.set_aside == number or (old store.ledger).discarded.has(number)
  }

  // Any other that it deletes had been discarded, and goes only after this one's place is saved.
  claim before Vault.delete_generation(target, deleted, _) {
    if deleted != number {
      (old store.ledger).discarded.has(deleted)
        and target.ledger.discarded.has(deleted)
        and Vault.save_ledger returned _
        and target.ledger.set_aside == number
    }
  }

  // One that was listed ends up set aside, and only if it could be read.
  claim if succeeds and not is_for_good and (old store).is_listed(number) {
    Vault.time_taken(_, number) returned _
      and store.ledger.set_aside == number
      and store.ledger.generations.has(number)
  }

  // It saves nothing for one that can't be read, or that it has neither listed nor discarded.
  claim before Vault.save_ledger(_, _) {
    is_for_good
      or if (old store).is_listed(number) {
        Vault.time_taken(_, number) returned _
      } else {
        (old store.ledger).discarded.has(number)
      }
  }

  // No other discard disturbs what's set aside.
  claim if (old store.ledger).set_aside is some(kept) and not (is_for_good and kept == number) {
    store.ledger.set_aside == kept or (not is_for_good and (old store).is_listed(number))
  }

  if is_for_good {
    store.delete_generation(number, is_named: true)
  } else {
    match store.state_of(number) {
      :listed | :left_out(_) => {
        _ = store.time_taken(number) catch e { fail refusal(number, "can't be read: {e}") }
        set_aside(edit store, number)
      }
      :set_aside => set_aside(edit store, number)
      :displaced | :deleted => {
        // It's saved again, since the first run may have died before the sync.
        var ledger = copy store.ledger
        ledger.note_discard(number, Clock.now())
        store.save_ledger(ledger)
      }
      :absent => fail refusal(number, "isn't in this vault, though a mirror may have it")
      :unused => fail Problem("there's no generation {number}")
    }
  }

  Console.print("Discarded generation {number}.")
}

fn refusal(number: Number, reason: Str) -> Problem {
  Problem("generation {number} {reason}. It can't be set aside, so only --for-good discards it")
}

// One save sets it aside and displaces the one before, so a kill leaves just one to be taken back.
fn set_aside(edit store: Vault, number: Number) {
  proved require store.ledger.generations.has(number)

  if store.ledger.set_aside != number {
    store.check_only_name(number)
    if store.ledger.set_aside is some(earlier) { store.check_only_name(earlier) }
  }

  var ledger = copy store.ledger
  ledger.mark_set_aside(number, Clock.now())
  store.save_ledger(ledger)

  delete_displaced(edit store) catch e {
    fail Problem("generation {number} is set aside, but the one before it wasn't deleted: {e}")
  }
}

// Deletes what was set aside until another took its place. A killed discard may have left that.
pub fn delete_displaced(edit store: Vault) {
  claim store.ledger.matches(old store.ledger)
  claim store.ledger.set_aside == old store.ledger.set_aside
  claim before Vault.delete_generation(target, number, _) {
    (old store.ledger).discarded.has(number)
      and target.ledger.discarded.has(number)
      and target.ledger.set_aside == old store.ledger.set_aside
      and target.ledger.set_aside != number
  }

  for number in store.displaced() {
    invariant store.ledger.matches(old store.ledger)
    invariant store.ledger.set_aside == old store.ledger.set_aside
    invariant every gone in old store.ledger.discarded { store.ledger.discarded.has(gone) }

    store.delete_generation(number)
  }
}

// Even one that's listed already is saved, since an earlier run may have died before the sync.
pub fn undiscard(edit store: Vault, number: Number) {
  claim never uses files except [files.read, Vault.save_ledger]
  claim if succeeds { Vault.save_ledger returned _ and store.is_listed(number) }

  // It's refused only for a number that's neither set aside nor listed, and then saves nothing.
  claim (Vault.save_ledger called)
    == ((old store.ledger).set_aside == number or (old store).is_listed(number))

  // Nothing else that a restore goes by changes, and nor does another that's set aside.
  claim before Vault.save_ledger(_, saved) {
    saved.matches(old store.ledger)
      and saved.generations == old store.ledger.generations
      and every other: Number {
        if other != number {
          saved.discarded.has(other) == (old store.ledger).discarded.has(other)
            and (saved.set_aside == other) == ((old store.ledger).set_aside == other)
        }
      }
  }

  var ledger = copy store.ledger
  match store.state_of(number) {
    :set_aside => ledger.take_back(number, Clock.now())
    :listed | :left_out(_) => {}
    :displaced | :deleted | :absent | :unused => fail Problem("generation {number} isn't set aside")
  }

  prove ledger.generations.has(number) or store.left_out.has(number)
  prove not (ledger.generations.has(number) and ledger.discarded.has(number))
  store.save_ledger(ledger)
  Console.print("Generation {number} is back.")
}
