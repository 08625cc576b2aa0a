// Withdraws a volunteer. The saved notice alone keeps them out of every restore and backup, and
// a sweep then takes them out of the stored generations.
import io
import ./badge { Badge }
import ./ledger { Ledger, Number }
import ./mirrors
import ./vault { Vault }

pub data Given { number: Number, is_acknowledged: Bool }

pub fn give_notice(edit store: Vault, volunteer: Badge) -> Given {
  claim before acknowledge(named, number) {
    any Vault.save_ledger(_, saved) returned _ {
      saved.is_withdrawn(named) and saved.is_notice_of(number, named)
    }
  }

  // It's acknowledged exactly when each mirror is on record as having saved it too, with all the
  // volunteer's badges.
  claim if succeeds {
    store.ledger.people.owners.get(volunteer) is some(person)
      and result.is_acknowledged == store.roster.have_all_saved(store.ledger, person)
  }

  claim if succeeds {
    store.ledger.is_notice_of(result.number, volunteer)
      and result.is_acknowledged == (acknowledge(volunteer, result.number) returned _)
  }

  var ledger = copy store.ledger
  number = ledger.withdraw(volunteer, Clock.now())

  // Save even a notice that was there already, since its run may have died before the sync.
  store.save_ledger(ledger)
  _ = mirrors.send_notices(edit store)

  unreached = store.roster.unreached_by(ledger, ledger.owner_of(volunteer))
  if unreached.is_empty() { acknowledge(volunteer, number) } else { report_wait(number, unreached) }
  Given { number, is_acknowledged: unreached.is_empty() }
}

fn report_wait(number: Number, unreached: [Number]) {
  noun = if unreached.size == 1 { "mirror" } else { "mirrors" }
  awaited = "{noun} {unreached.map(each => "{each}").join(", ")}"
  io.write_stdout(
    "Withdrawal {number} is saved, but not acknowledged until it reaches {awaited}.\n"
  )
}

// This isn't buffered, so the operator sees it even if the rest of the job is killed.
fn acknowledge(volunteer: Badge, number: Number) {
  io.write_stdout("Withdrawal {number} is acknowledged, for {volunteer.describe()}.\n")
}

// Rewrites each generation that holds a withdrawn volunteer, and carries on past any that fails.
// Returns the ledger with those failures noted, even if the disk is too full to save it.
pub fn sweep(edit store: Vault) -> Ledger {
  claim if succeeds { result.matches(old store.ledger) }
  claim store.ledger.matches(old store.ledger)

  store.remove_temporary_files()

  var failures = Map<Number, Text>()
  for number in store.ledger.generations {
    rewrite(store, number) catch e { failures[number] = "{e}" }
  }

  var ledger = copy store.ledger
  if failures != ledger.write_failures {
    ledger.note_sweep(failures)
    store.save_ledger(ledger) catch e { Log.line("keeper: the sweep wasn't recorded: {e}") }
  }

  ledger
}

fn rewrite(store: Vault, number: Number) {
  // A generation is only ever replaced by its own rows.
  claim before Vault.write_generation(_, target, written) {
    target == number
      and any Vault.read_generation(_, source) returned found {
        source == number and found == written
      }
  }

  generation = store.read_generation(number)
  if generation.contents.is_changed { store.write_generation(number, generation) }
}
