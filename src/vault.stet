// The folder that holds the ledger and a file for each generation. A file is only ever replaced
// whole, by a synced rename. The folder is locked for as long as its `Vault` is open, and others
// may change it between two openings, even in one command.
//
// A mirror is such a folder too. It has a roster that says so, as does a vault that has mirrors.
//
// This file saves the ledger and the roster, and clears up after saves that were killed.
part vault/opening, vault/states, vault/generations, vault/surveys, vault/new_mirrors

import file_details
import io
import ./badge { Badge, History }
import ./catching_up
import ./checksummed { decode, encode }
import ./file_names {
  file_name, is_own_temporary, ledger_name, number_in, roster_name, target_of_save,
}
import ./generation_file { GenerationFile }
import ./ledger { Ledger, Number }
import ./peek
import ./problem { Problem }
import ./receipt { Holdings, Inspection, Survey }
import ./roster { Home, Progress, Roster, Tag }
import ./scrub { Scrubbed }
import ./sheets { Sheets }

pub type Vault {
  folder: io.Folder,
  _lock: io.Lock,
  is_open_to_edit: Bool,
  pub readonly path: Path,
  pub readonly roster: Roster,
  roster_problem: Text?,  // A restore needs no roster, so a lost one doesn't keep the folder shut.
  pub readonly ledger: Ledger,
  pub readonly left_out: Map<Number, Text>,  // Generations that couldn't join the ledger, and why.
  has_unsaved_badges: Bool,
  has_unsaved_generations: Bool,
}

pub fn create(path: Path) {
  io.make_private_folders(path)
  folder = io.Folder.open_to_edit(path)
  _lock = folder.lock()
  if not folder.list_names().all(name => is_own_temporary(folder, name)) {
    fail Problem("{folder.name} isn't empty")
  }

  write_ledger(folder, Ledger(roster.new_tag()))
}

fn write_ledger(folder: io.Folder, ledger: Ledger) { folder.save(ledger_name, encode(ledger)) }

// The ledger survives a power cut once this returns.
pub fn Vault.save_ledger(edit self, ledger: Ledger) {
  proved require ledger.remembers(@ledger)
  claim if succeeds { io.Folder.save(durable: true) returned _ }
  claim before write_ledger(_, written) { identical(written, ledger) }

  write_ledger(@folder, ledger)
  @ledger = ledger
}

// Like `save_ledger`, for a ledger that differs on who is who.
pub fn Vault.save_correction(edit self, ledger: Ledger) {
  proved require ledger.corrects(@ledger)
  claim if succeeds { io.Folder.save(durable: true) returned _ }
  claim before write_ledger(_, written) { identical(written, ledger) }

  write_ledger(@folder, ledger)
  @ledger = ledger
}

// Gives a mirror its vault's notices and corrections. They survive a power cut once this returns.
pub fn Vault.follow(edit self, source: Ledger) {
  proved require @roster.is_mirror() and source.includes(@ledger)
  claim if succeeds {
    io.Folder.save(durable: true) returned _ and @ledger.matches(source)
  }

  claim before write_ledger(_, written) {
    written.matches(source) and written.generations == old @ledger.generations
  }

  ledger = source.for_mirror(@ledger)
  write_ledger(@folder, ledger)
  @ledger = ledger
}

fn write_roster(folder: io.Folder, written: Roster) { folder.save(roster_name, encode(written)) }

pub fn Vault.save_roster(edit self, saved: Roster) {
  write_roster(@folder, saved)
  @roster = saved
}

// This command goes by the mirror's progress even if the disk is too full to save it.
pub fn Vault.note_progress(edit self, number: Number, take progress: Progress) {
  if progress == @roster.entry(number).progress { return }
  @roster.note(number, progress)
  write_roster(@folder, @roster) catch e {
    Log.line("keeper: the progress of mirror {number} wasn't recorded: {e}")
  }
}

// Call this before a mirror is sent anything, or a power cut could leave it ahead of its vault. It
// seldom has to write, so a mirror can still be updated from a full disk.
pub fn Vault.settle(edit self) {
  claim @ledger.matches(old @ledger)

  if @ledger.has_roster and not @has_unsaved_generations { return @folder.sync() }
  var ledger = copy @ledger
  ledger.note_roster()
  @save_ledger(ledger)
}

// Removes what killed runs have left. The lock means that no save is under way. A file that can't
// be removed goes on holding up the final receipt.
pub fn Vault.remove_temporary_files(self) {
  claim before io.Folder.remove(_, name, _) {
    target_of_save(name) is some(target)
      and (target == ledger_name or target == roster_name or number_in(target) is not none)
  }

  for name in @folder.list_names() {
    {
      if is_own_temporary(@folder, name) { @folder.remove(name) }
    } catch e {
      Log.line("keeper: a temporary file remains: {e}")
    }
  }
}
