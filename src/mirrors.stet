// Makes mirrors and keeps them up to date. They're opened one at a time, and only while the vault
// is open.
import ./findings { open_and_record, send_roster, send_roster_to_all }
import ./ledger { Number }
import ./mirror_access { warn }
import ./peek
import ./place { Place }
import ./problem { Problem }
import ./roster { Home, Progress, Roster, Update, progress_in }
import ./vault { Vault }
import ./withdrawal

// Fails if the path is inside a mirror, or where one would be if it weren't away.
pub fn check_outside(store: Vault, path: Path) {
  for folder in place.of(path).and_above() {
    if number_at(store.roster, folder) is some(number) {
      fail Problem("{path.display()} is inside mirror {number}")
    }
  }

  for folder in place.of(path).and_above()[1..] {
    if peek.has_roster(folder) {
      fail Problem("{path.display()} is inside a vault or a mirror")
    }
  }
}

fn number_at(listed: Roster, folder: Place) -> Number? {
  listed.numbers().first_where(number => listed.entry(number).home.place.resolved() == folder)
}

// Makes a mirror in the folder, or updates the one that's there.
pub fn mirror_to(edit store: Vault, path: Path) {
  target = place.of(path)
  if target.and_above().has(place.of(store.path)) {
    fail Problem("{path.display()} is inside the vault")
  }

  number = number_at(store.roster, target) else enroll(edit store, path)
  earlier = store.roster
  found = open_and_record(edit store, number) catch away {
    if store.roster != earlier { send_roster_to_all(edit store) }
    fail Problem("mirror {number} wasn't updated: {away}")
  }

  // It's opened again below, along with the others, and would wait forever for its own lock.
  found.close()

  // Any mirror may be promoted, so the others hear of this one before it's sent rows.
  store.settle()
  send_roster_to_all(edit store)

  as_sent = store.roster
  var mirror = open_and_record(edit store, number)
  problems = update(edit store, number, edit mirror)
  count = mirror.ledger.generations.size.with_noun("generation", "generations")
  mirror.close()
  if store.roster != as_sent { send_roster_to_all(edit store) }

  if not problems.is_empty() {
    fail Problem("mirror {number} isn't up to date: {problems.join("; ")}")
  }

  Console.print("Mirror {number} is up to date, with {count}.")
}

// A mirror is listed once it can be recognized, or a killed run would leave it away for good. It's
// sent no rows until then.
fn enroll(edit store: Vault, path: Path) -> Number {
  check_outside(store, path)
  target = place.of(path)
  var tag = roster.new_tag(), is_made = false
  if peek.roster_at(path) is some(found) and store.roster.has_left_unlisted(found, target) {
    tag = found.tag
    is_made = peek.has_ledger(target)
  }

  var listed = copy store.roster
  number = listed.add(Home { tag, place: target })
  if not is_made {
    store.create_mirror(path, listed.for_mirror(tag, place.of(store.path)))
  }

  var mirror = mirror_access.open(store, listed, number, :to_edit) catch away {
    fail Problem("{path.display()} wasn't updated: {away}")
  }

  store.settle()
  mirror.follow(store.ledger)
  store.save_roster(listed)
  number
}

// Says why not, unless the mirror is simply off site.
fn open_if_present(edit store: Vault, number: Number) -> Vault? {
  open_and_record(edit store, number) catch away {
    if away is :unusable(_, _) { warn(number, "{away}") }
    return none
  }
}

// Sends the notices to each mirror that isn't away, and carries on past any that fails. Returns
// those that it has reached.
pub fn send_notices(edit store: Vault) -> Set<Number> {
  claim store.ledger.matches(old store.ledger)
  claim store.ledger.generations == old store.ledger.generations

  var reached = Set<Number>()
  for number in store.roster.numbers() {
    var mirror = open_if_present(edit store, number) else continue
    {
      store.settle()
      send_ledger(edit store, number, edit mirror)
      reached.add(number)
    } catch e {
      warn(number, "{e}")
    }
  }

  send_roster_to_all(edit store)
  reached
}

// It's sent even if the mirror has it, since an earlier run may have died before the sync.
fn send_ledger(edit store: Vault, number: Number, edit mirror: Vault) {
  proved require store.ledger.includes(mirror.ledger) and mirror.roster.is_mirror()
  claim identical(store.ledger, old store.ledger)
  claim if succeeds { mirror.ledger.matches(store.ledger) }

  // No notice or badge goes on record until the mirror's save of it has succeeded.
  claim before Vault.note_progress(_, noted, progress) {
    noted == number
      and Vault.follow returned _
      and (every held in progress.told { (old store.ledger).is_withdrawn(held) })
      and every at, given in progress.saved {
        (old store.ledger).notices.get(at - 1)?.given == given
      }
  }

  mirror.follow(store.ledger)
  last_update = store.roster.entry(number).progress.last_update
  store.note_progress(number, Progress { ..progress_in(mirror.ledger), last_update })
  send_roster(store, edit mirror)
}

// Updates each mirror that isn't away, and carries on past any that fails.
pub fn update_all(edit store: Vault) {
  claim store.ledger.matches(old store.ledger)

  var unfinished = List<Number>()
  for number in store.roster.numbers() {
    var mirror = open_if_present(edit store, number) else continue
    if not update(edit store, number, edit mirror).is_empty() { unfinished.push(number) }
  }

  // A later mirror may have mended the generation that an earlier one lacks.
  for number in unfinished {
    var mirror = open_if_present(edit store, number) else continue
    for problem in update(edit store, number, edit mirror) { warn(number, problem) }
  }

  send_roster_to_all(edit store)
}

// Returns what went wrong. However far it gets, the vault records how it has left the mirror.
fn update(edit store: Vault, number: Number, edit mirror: Vault) -> List<Text> {
  proved require store.ledger.includes(mirror.ledger) and mirror.roster.is_mirror()
  claim store.ledger.matches(old store.ledger)

  var problems = exchange(edit store, number, edit mirror) catch e { ["{e}"] }
  if mirror.ledger.notices.is_empty() { return problems }

  var progress = Progress { ..store.roster.entry(number).progress, last_update: none }
  {
    survey = mirror.survey()
    progress.last_update = Update {
      time: survey.time,
      finished: survey.finished_notices(mirror.ledger),
    }
  } catch e {
    problems.push("{e}")
  }

  store.note_progress(number, progress)
  problems
}

// Carries on past a generation that fails, and returns what went wrong with each.
fn exchange(edit store: Vault, mirror_number: Number, edit mirror: Vault) -> List<Text> {
  proved require store.ledger.includes(mirror.ledger) and mirror.roster.is_mirror()
  claim store.ledger.matches(old store.ledger)

  // The vault loses no generation, and the mirror only those that the vault has discarded.
  claim before Vault.delete_generation(target, number, _) {
    target.roster.is_mirror() and (old store.ledger).discarded.has(number)
  }

  // What's set aside isn't copied.
  claim before Vault.copy_generation(_, _, number) { (old store.ledger).set_aside != number }

  store.settle()

  // Discards come first, since they can make room on a full disk.
  var failures = Map<Number, Text>()
  for number in mirror.numbers() {
    if store.ledger.discarded.has(number) {
      mirror.delete_generation(number) catch e { failures[number] = "couldn't be discarded: {e}" }
    }
  }

  send_ledger(edit store, mirror_number, edit mirror)

  // Old rows go before any new ones take up the room that's needed to rewrite them.
  for number, reason in withdrawal.sweep(edit mirror).write_failures {
    if not failures.has(number) { failures[number] = "couldn't be swept: {reason}" }
  }

  for number in store.numbers() {
    {
      if mend(edit store, edit mirror, number) { _ = failures.swap_remove(number) }
    } catch e {
      failures[number] = "couldn't be copied: {e}"
    }
  }

  failures.map((number, reason) => "generation {number} {reason}")
}

// Copies the generation to whichever side can't read it. Returns true if that was the mirror.
fn mend(edit store: Vault, edit mirror: Vault, number: Number) -> Bool {
  proved require mirror.ledger.matches(store.ledger)
  claim store.ledger.matches(old store.ledger) and mirror.ledger.matches(old mirror.ledger)

  // A generation that can be read is never replaced by the other side's.
  claim before Vault.copy_generation(target, _, copied) {
    any Vault.can_read(side, asked) returned false {
      identical(side.path, target.path) and asked == copied
    }
  }

  if not mirror.can_read(number) {
    mirror.copy_generation(store, number)
    return true
  }

  if not store.can_read(number) { store.copy_generation(mirror, number) }
  false
}

// One that's forgotten already is saved again, since an earlier run may have died before the sync.
pub fn forget(edit store: Vault, number: Number) {
  var listed = copy store.roster
  listed.forget(number)
  home = listed.entry(number).home
  if peek.may_be_at(home) {
    fail Problem("mirror {number} is still at {home.place.text}")
  }

  store.save_roster(listed)
  Console.print("Forgot mirror {number}.")
}

// Only the roster's save makes it the vault, so a killed run leaves it a mirror.
pub fn promote(edit mirror: Vault) {
  mirror.check_roster()
  old_vault = mirror.roster.vault else fail Problem("{mirror.path.display()} isn't a mirror")

  // These notices came from the old vault, but an older ledger may have been put back there.
  var progress = progress_in(mirror.ledger)
  if peek.ledger_at(old_vault.place) is some(found) {
    progress = progress.limited_to(progress_in(found))
  }

  var listed = copy mirror.roster
  (own, former) = listed.promote(progress)
  mirror.settle()
  mirror.save_roster(listed)
  Console.print(
    "Mirror {own} is now the vault. The old vault is mirror {former}, until you forget it."
  )
}
