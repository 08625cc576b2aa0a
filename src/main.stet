// The command line of the backup keeper.
import cli
import io
import system
import ./backup
import ./badge { Badge }
import ./correction
import ./discard
import ./findings
import ./ledger { Ledger, Number }
import ./mirrors
import ./problem { Problem }
import ./receipt { MirrorCheck, Survey }
import ./restore
import ./vault { Vault }
import ./withdrawal

// A new command can't change the disk in a way that goes round the claims on these functions.
claim never uses files except [
  files.read,
  io.Folder.sync,
  vault.create,
  vault.open_vault_or_mirror_to_edit,
  vault.open_to_edit_without_saving,
  vault.open_to_edit,
  vault.open_to_read,
  Vault.save_ledger,
  Vault.save_correction,
  Vault.follow,
  Vault.save_roster,
  Vault.note_progress,
  Vault.create_mirror,
  Vault.write_generation,
  Vault.delete_generation,
  Vault.remove_temporary_files,
  restore.restore,
]

claim never uses Vault.write_generation except [
  backup.save_generation,
  withdrawal.rewrite,
  Vault.copy_generation,
]

claim never uses Vault.copy_generation except [mirrors.mend]
claim never uses receipt.issue except [check]
claim never uses Vault.save_correction except [correction.join, correction.separate]

// Keeps numbered backups of a synesthesia registry, and withdraws volunteers from all of them.
type Keeper =
  | init(vault: cli.File)                                           // make an empty vault
  | backup(vault: cli.File, registry: cli.File)                     // save the next generation
  | list(vault: cli.File)                                           // show the generations
  | restore(vault: cli.File, generation: Number, folder: cli.File)  // restore into a new folder
  | withdraw(vault: cli.File, id: Text, issued: Text, Withdraw)     // withdraw a volunteer
  | sweep(vault: cli.File)                                          // finish all withdrawals
  | receipt(vault: cli.File, withdrawal: Number?)                   // check one withdrawal, or all
  | discard(vault: cli.File, generation: Number, Discard)           // set a generation aside
  | undiscard(vault: cli.File, generation: Number)                  // bring that one back
  | separate(vault: cli.File, id: Text, issued: Text)               // make an id its own person
  | mirror(vault: cli.File, folder: cli.File)                       // make or update a mirror
  | promote(folder: cli.File)                                       // make a mirror the vault
  | forget(vault: cli.File, mirror: Number)                         // give up a destroyed mirror
  // make two people one
  | join(vault: cli.File, id: Text, issued: Text, other_id: Text, other_issued: Text)

data Withdraw {
  no_sweep: Bool,  // only save the notice, and leave the rewriting for a later sweep
}

data Discard {
  for_good: Bool,  // delete it at once, even if it's set aside or can't be read
}

Keeper is cli.Cli

table Outcome  | exit_code: u8 {
  done         | 0
  failed       | 1
  not_finished | 3
}

fn main() -> u8 {
  system.private_file_modes()
  command = cli.read<Keeper>("keeper") catch e { return cli.report(e) }
  outcome = run(command) catch e {
    return io.report(Outcome.failed.exit_code, "keeper: {system.unquoted_line("{e}")}")
  }

  outcome.exit_code
}

fn run(command: Keeper) -> Outcome {
  // A plain discard never deletes the generation that it names.
  claim before Vault.delete_generation(_, number, _) {
    if command is :discard(_, asked, options) and asked == number { options.for_good }
  }

  // A vault loses only the generation that the operator named, or a discarded one that's no longer
  // set aside.
  claim before Vault.delete_generation(target, number, _) {
    target.roster.is_mirror()
      or (command is :discard(_, asked, _) and asked == number)
      or (target.ledger.discarded.has(number) and target.ledger.set_aside != number)
  }

  // Only a plain discard sets anything aside, and only an undiscard takes it back.
  claim before Ledger.mark_set_aside(_, number, _) {
    command is :discard(_, asked, options) and asked == number and not options.for_good
  }

  claim before Ledger.take_back(_, number, _) {
    command is :undiscard(_, asked) and asked == number
  }

  // Nobody is withdrawn but the volunteer whom the operator named.
  claim before Ledger.withdraw(_, volunteer, _) {
    command is :withdraw(_, id, issued, _) and badge.parse(id, issued) returns volunteer
  }

  // Nor is anybody else corrected.
  claim before correction.join(_, first, second) {
    command is :join(_, id, issued, other_id, other_issued)
      and badge.parse(id, issued) returns first
      and badge.parse(other_id, other_issued) returns second
  }

  claim before correction.separate(_, held) {
    command is :separate(_, id, issued) and badge.parse(id, issued) returns held
  }

  // Whoever withdraws is handed their own receipt.
  claim before receipt.issue(ledger, number, _, _, _) {
    every withdrawal.give_notice(_, volunteer) returned _ { ledger.is_notice_of(number, volunteer) }
  }

  match command {
    :init(place) => vault.create(place.path())
    :backup(place, source) => {
      var store = vault.open_to_edit(place.path())
      backup.back_up(edit store, source.path())
    }
    :list(place) => return list_generations(vault.open_to_read(place.path()))
    :restore(place, number, folder) => {
      store = vault.open_to_read(place.path())
      if io.is_within(folder.path(), place.path()) { fail Problem("can't restore into the vault") }
      if not store.roster.entries.is_empty() { mirrors.check_outside(store, folder.path()) }
      restore.restore(store, number, folder.path())
    }
    :withdraw(place, id, issued, options) => {
      volunteer = badge.parse(id, issued)
      var store = vault.open_to_edit(place.path())
      given = withdrawal.give_notice(edit store, volunteer)
      prove store.ledger.is_notice_of(given.number, volunteer)
      outcome = if options.no_sweep { Outcome.done } else { sweep(store, given.number) }
      return if given.is_acknowledged { outcome } else { :not_finished }
    }
    :sweep(place) => return sweep(vault.open_to_edit(place.path()), none)
    :receipt(place, number) => {
      store = vault.open_to_read(place.path())
      store.check_is_vault()
      ledger = copy store.ledger
      return check(store, ledger, number)
    }
    :discard(place, number, options) => {
      path = place.path()
      var store = if options.for_good {
        vault.open_to_edit(path)
      } else {
        vault.open_to_edit_without_saving(path)
      }

      discard.discard(edit store, number, options.for_good)
    }
    :undiscard(place, number) => {
      var store = vault.open_to_edit_without_saving(place.path())
      discard.undiscard(edit store, number)
    }
    :separate(place, id, issued) => {
      held = badge.parse(id, issued)
      var store = vault.open_to_edit_without_saving(place.path())
      correction.separate(edit store, held)
    }
    :join(place, id, issued, other_id, other_issued) => {
      (first, second) = (badge.parse(id, issued), badge.parse(other_id, other_issued))
      var store = vault.open_to_edit_without_saving(place.path())
      correction.join(edit store, first, second)
    }
    :mirror(place, folder) => {
      var store = vault.open_to_edit_without_saving(place.path())
      mirrors.mirror_to(edit store, folder.path())
    }
    :promote(folder) => {
      var mirror = vault.open_vault_or_mirror_to_edit(folder.path())
      mirrors.promote(edit mirror)
    }
    :forget(place, number) => {
      var store = vault.open_to_edit_without_saving(place.path())
      mirrors.forget(edit store, number)
    }
  }

  :done
}

fn sweep(take store: Vault, only_receipt: Number?) -> Outcome {
  discard.delete_displaced(edit store) catch e {
    Log.line("keeper: a discarded generation wasn't deleted: {e}")
  }

  swept = withdrawal.sweep(edit store)
  mirrors.update_all(edit store)
  check(store, swept, only_receipt)
}

// The ledger may have failed writes that the vault's own couldn't record.
fn check(take store: Vault, ledger: Ledger, only: Number?) -> Outcome {
  proved require store.ledger.matches(ledger)
  claim before receipt.issue(used, number, _, _, _) {
    identical(used, ledger) and (only is none or only == number)
  }

  // A receipt rests on a fresh survey, of the vault whose notice it's for.
  claim before receipt.issue(used, _, survey, _, _) {
    last Vault.survey(surveyed) returned latest
      and identical(latest, survey)
      and surveyed.ledger.matches(used)
  }

  // And on a fresh check of that vault's mirrors.
  claim before receipt.issue(used, _, _, checks, _) {
    last findings.check_all(checked) returned latest
      and identical(latest, checks)
      and checked.ledger.matches(used)
  }

  // What that check found is put on record before any receipt reports it.
  claim before receipt.issue(_, _, _, checks, _) {
    any findings.record_and_close(_, recorded) returned _ { identical(recorded, checks) }
  }

  checks = findings.check_all(store)
  survey = store.survey()

  // The lock goes before anything is printed. Otherwise a slow reader of the receipts would hold up
  // every other command, and one that runs a sweep would hang.
  findings.record_and_close(store, checks)
  print_receipts(ledger, survey, checks, only)
}

fn print_receipts(ledger: Ledger, survey: Survey, checks: [MirrorCheck], only: Number?) -> Outcome {
  claim before receipt.issue(used, number, seen, checked, _) {
    identical(used, ledger)
      and identical(seen, survey)
      and identical(checked, checks)
      and (only is none or only == number)
  }

  // The exit code is 0 exactly when every withdrawal that was asked about is finished.
  claim if succeeds {
    (result is :done) == every at, notice in ledger.notices {
      if only is none or only == at + 1 {
        survey.is_free_of(ledger, notice) and receipt.are_free_of(checks, ledger, notice)
      }
    }
  }

  directory = ledger.people.directory()
  var outcome = Outcome.done
  for number in (only else 1)..=(only else ledger.notices.size) {
    issued = receipt.issue(ledger, number, survey, checks, directory)
    Console.print(issued.report())
    if not issued.is_final() { outcome = :not_finished }
  }

  outcome
}

fn list_generations(store: Vault) -> Outcome {
  var outcome = Outcome.done
  for number in store.numbers() {
    summary = "taken {store.time_taken(number)}" catch e {
      outcome = :failed
      "can't be read: {e}"
    }

    Console.print("Generation {number}: {summary}")
  }

  if store.ledger.set_aside is some(number) { Console.print("Set aside: generation {number}.") }

  outcome
}
