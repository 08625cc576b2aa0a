// Withdraws a volunteer. The saved notice alone keeps them out of every restore and backup.
import io
import ./badge { Badge }
import ./ledger { Number }
import ./vault { Vault }

// Returns the notice's number.
pub fn give_notice(edit store: Vault, volunteer: Badge) -> Number {
  claim before acknowledge(named, _) {
    any Vault.save_ledger(_, saved) returned _ { saved.is_withdrawn(named) }
  }

  var ledger = copy store.ledger
  number = ledger.withdraw(volunteer, Clock.now())

  // Save even a notice that was there already, since its run may have died before the sync.
  store.save_ledger(ledger)
  acknowledge(volunteer, number)
  number
}

// This isn't buffered, so the operator sees it even if the rest of the job is killed.
fn acknowledge(volunteer: Badge, number: Number) {
  io.write_stdout("Withdrawal {number} is acknowledged, for {volunteer.describe()}.\n")
}
