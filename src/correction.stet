// Corrects who is who. Only the ledger changes, so each generation keeps its mistake.
//
// Even what was already so is saved, since an earlier run may have died before the sync.
import printf
import ./badge { Badge }
import ./people { People, Person }
import ./vault { Vault }

pub fn join(edit store: Vault, first: Badge, second: Badge) {
  claim before Vault.save_correction(_, saved) {
    saved.people.has_joined(old store.ledger.people, first, second)
  }

  claim before report(people, _) {
    last Vault.save_correction(_, saved) returned _ and identical(saved.people, people)
  }

  var ledger = copy store.ledger
  ledger.join(first, second)
  store.save_correction(ledger)
  report(ledger.people, ledger.owner_of(first))
}

pub fn separate(edit store: Vault, held: Badge) {
  claim before Vault.save_correction(_, saved) {
    saved.people.has_separated(old store.ledger.people, held)
  }

  claim before report(people, _) {
    last Vault.save_correction(_, saved) returned _ and identical(saved.people, people)
  }

  var ledger = copy store.ledger
  others = ledger.owner_of(held)
  ledger.separate(held)
  store.save_correction(ledger)
  for person in [ledger.owner_of(held), others] { report(ledger.people, person) }
}

// Prints nothing for a person who has no badges left.
fn report(people: People, person: Person) {
  badges = people.badges_of(Set.of([person])).keys().sorted_by(held => (held.issued, held.id[..]))
  if badges.is_empty() { return }
  Console.print(printf.replace_control_chars("One volunteer: {badge.describe_all(badges)}."))
}
