// The folder that holds the ledger and a file for each generation. A file is only ever replaced
// whole, by a synced rename, and each command holds a lock on the folder from start to end.
//
// A mirror is such a folder too. It has a roster that says so, as does a vault that has mirrors.
part vault/opening

import file_details
import io
import ./badge { Badge, History }
import ./catching_up
import ./checksummed { decode, encode }
import ./file_names {
  file_name, is_own_temporary, ledger_name, number_in, roster_name, target_of_save,
}
import ./generation_file { GenerationFile }
import ./ledger { Ledger, Number }
import ./peek
import ./problem { Problem }
import ./receipt { Finding, Inspection, Survey }
import ./roster { Home, Progress, Roster, Tag }
import ./scrub { Scrubbed }
import ./sheets { Sheets }

pub type Vault {
  folder: io.Folder,
  _lock: io.Lock,
  is_open_to_edit: Bool,
  pub readonly path: Path,
  pub readonly roster: Roster,
  roster_problem: Text?,  // A restore needs no roster, so a lost one doesn't keep the folder shut.
  pub readonly ledger: Ledger,
  pub readonly left_out: Map<Number, Text>,  // Generations that couldn't join the ledger, and why.
  has_unsaved_badges: Bool,
  has_unsaved_generations: Bool,
}

pub data Generation { taken: Moment, contents: Scrubbed, departed_earlier: List<History> = [] }

pub fn create(path: Path) {
  io.make_private_folders(path)
  folder = io.Folder.open_to_edit(path)
  _lock = folder.lock()
  if not folder.list_names().all(name => is_own_temporary(folder, name)) {
    fail Problem("{folder.name} isn't empty")
  }

  write_ledger(folder, Ledger(roster.new_tag()))
}

fn write_ledger(folder: io.Folder, ledger: Ledger) { folder.save(ledger_name, encode(ledger)) }

// The ledger survives a power cut once this returns.
pub fn Vault.save_ledger(edit self, ledger: Ledger) {
  proved require ledger.remembers(@ledger)
  claim if succeeds { io.Folder.save(durable: true) returned _ }
  claim before write_ledger(_, written) { identical(written, ledger) }

  write_ledger(@folder, ledger)
  @ledger = ledger
}

// Like `save_ledger`, for a ledger that differs on who is who.
pub fn Vault.save_correction(edit self, ledger: Ledger) {
  proved require ledger.corrects(@ledger)
  claim if succeeds { io.Folder.save(durable: true) returned _ }
  claim before write_ledger(_, written) { identical(written, ledger) }

  write_ledger(@folder, ledger)
  @ledger = ledger
}

// Gives a mirror its vault's notices and corrections. They survive a power cut once this returns.
pub fn Vault.follow(edit self, source: Ledger) {
  proved require @roster.is_mirror() and source.includes(@ledger)
  claim if succeeds {
    io.Folder.save(durable: true) returned _ and @ledger.matches(source)
  }

  claim before write_ledger(_, written) {
    written.matches(source) and written.generations == old @ledger.generations
  }

  ledger = source.for_mirror(@ledger)
  write_ledger(@folder, ledger)
  @ledger = ledger
}

fn write_roster(folder: io.Folder, written: Roster) { folder.save(roster_name, encode(written)) }

pub fn Vault.save_roster(edit self, saved: Roster) {
  write_roster(@folder, saved)
  @roster = saved
}

// This command goes by the mirror's progress even if the disk is too full to save it.
pub fn Vault.note_progress(edit self, number: Number, take progress: Progress) {
  if progress == @roster.entry(number).progress { return }
  @roster.note(number, progress)
  write_roster(@folder, @roster) catch e {
    Log.line("keeper: the progress of mirror {number} wasn't recorded: {e}")
  }
}

// Call this before a mirror is sent anything, or a power cut could leave it ahead of its vault. It
// seldom has to write, so a mirror can still be updated from a full disk.
pub fn Vault.settle(edit self) {
  claim @ledger.matches(old @ledger)

  if @ledger.has_roster and not @has_unsaved_generations { return @folder.sync() }
  var ledger = copy @ledger
  ledger.note_roster()
  @save_ledger(ledger)
}

// Makes a mirror with no generations in a new or empty folder, or finishes a killed run's.
pub fn Vault.create_mirror(edit self, path: Path, its_roster: Roster) {
  io.make_private_folders(path)
  folder = io.Folder.open_to_edit(path)

  // The lock on a folder that isn't empty may be held by a command that's waiting for this vault.
  check_is_free(folder, its_roster.tag)
  _lock = folder.lock()
  check_is_free(folder, its_roster.tag)

  // The vault's tag is saved first, so that a second run can recognize the folder.
  write_roster(@folder, @roster)
  @settle()
  write_roster(folder, its_roster)
  write_ledger(folder, @ledger.for_mirror(Ledger()))
}

fn check_is_free(folder: io.Folder, tag: Tag) {
  for name in folder.list_names() {
    is_own =
      is_own_temporary(folder, name) or (name == roster_name and peek.roster_in(folder)?.tag == tag)
    if not is_own {
      fail Problem("{folder.name} isn't empty, and isn't a mirror of this vault")
    }
  }
}

// Every generation that it has, or should have, even one that can't be read.
pub fn Vault.numbers(self) -> List<Number> {
  claim every number: Number { result.has(number) == @is_listed(number) }

  (@ledger.generations + @left_out.keys()).filter(number => not @is_withheld(number)).sorted()
}

pub fn Vault.is_listed(self, number: Number) -> Bool {
  (@ledger.generations.has(number) or @left_out.has(number)) and not @is_withheld(number)
}

// Whether it's discarded but not yet deleted. Only sweeps and receipts have any use for it.
pub fn Vault.is_withheld(self, number: Number) -> Bool {
  @ledger.generations.has(number) and @ledger.discarded.has(number)
}

fn Vault.read_file(self, number: Number) -> GenerationFile {
  claim if succeeds {
    any io.Folder.read(_, name, _) returned file {
      name == file_name(number) and decode<GenerationFile>(file) == result
    }
  }

  // It's the backup that the ledger has on record under that number.
  claim if succeeds and @ledger.taken.get(number) is some(time) { result.taken == time }

  // It was written under that number, for this vault or a mirror of it.
  claim if succeeds and @ledger.vault_tag is not none {
    result.stamp is some(stamp) and stamp.number == number and stamp.vault == @ledger.vault_tag
  }

  if @left_out.get(number) is some(reason) { fail Problem(reason) }
  if not @ledger.generations.has(number) { fail Problem("there's no generation {number}") }
  generation_file.load(@folder, @ledger, number)
}

pub fn Vault.time_taken(self, number: Number) -> Moment {
  claim if succeeds { @ledger.generations.has(number) }

  @read_file(number).taken
}

pub fn Vault.can_read(self, number: Number) -> Bool {
  _ = @read_file(number) catch _ { return false }
  true
}

// The files are a valid registry, and nobody in it has withdrawn.
pub spec fn Vault.is_fit_to_write(self, files: Sheets) -> Bool {
  files.parse() returns rows and every held: Badge {
    if rows.lists(held) { not @ledger.is_withdrawn(held) }
  }
}

// `contents` came from scrubbing these files of all who have withdrawn, and of nobody else.
pub spec fn Vault.has_scrubbed(self, files: Sheets, contents: Scrubbed) -> Bool {
  any scrub.scrub(original, withdrawn, people) returned scrubbed {
    original == files
      and identical(people, @ledger.people)
      and scrubbed == contents
      and every held: Badge { withdrawn.has(held) == @ledger.is_withdrawn(held) }
  }
}

// This is the only way for rows to leave the vault. It applies every notice, and not only the
// outstanding ones, in case somebody has put an old copy of the file back.
pub fn Vault.read_generation(self, number: Number) -> Generation {
  claim if succeeds { @is_fit_to_write(result.contents.sheets) }
  claim if succeeds {
    any Vault.read_file(_, asked) returned file {
      asked == number and result.taken == file.taken and @has_scrubbed(file.sheets, result.contents)
    }
  }

  // A volunteer whom the ledger knows, and who hasn't withdrawn, keeps their row and their answers,
  // whatever the generation's links say.
  claim if succeeds {
    any Vault.read_file(_, asked) returned file {
      asked == number
        and file.sheets.parse() returns stored
        and result.contents.sheets.parse() returns kept
        and every volunteer in stored.volunteers {
          if @ledger.people.owners.has(volunteer) and not @ledger.is_withdrawn(volunteer) {
            kept.keeps_rows_of(volunteer, stored)
          }
        }
    }
  }

  GenerationFile { taken, sheets, departed, .. } = @read_file(number)
  contents = scrub.scrub(sheets, @ledger.withdrawn_badges(), @ledger.people)
  Generation { taken, contents, departed_earlier: departed }
}

// A rename or a removal affects one name. Any other would keep the rows, out of the keeper's sight.
fn Vault.check_only_name(self, name: Str) {
  existing = file_details.metadata_in(@folder, name) else return
  if existing.kind is not :file { fail Problem("{@folder.name_of(name)} isn't a regular file") }
  if existing.links > 1 {
    fail Problem("{@folder.name_of(name)} has another hard link, which would keep the old rows")
  }
}

pub fn Vault.write_generation(self, number: Number, take generation: Generation) {
  proved require @is_fit_to_write(generation.contents.sheets)
  claim before io.Folder.save(_, name, _, _, _) { name == file_name(number) }
  claim if succeeds { io.Folder.save(durable: true) returned _ }

  @check_only_name(file_name(number))
  file = GenerationFile {
    taken: generation.taken,
    sheets: generation.contents.sheets,
    departed: generation.departed_earlier + generation.contents.departed,
    stamp: generation_file.stamp_for(@ledger, number),
  }

  @folder.save(file_name(number), encode(file))
}

// Copies a generation from the vault or the mirror that has the same notices as this one.
pub fn Vault.copy_generation(edit self, source: Vault, number: Number) {
  proved require source.ledger.matches(@ledger)
  claim @ledger.matches(old @ledger)
  claim every listed in old @ledger.generations { @ledger.generations.has(listed) }

  // What's written is that generation, as a restore from the source would give it.
  claim before Vault.write_generation(_, target, written) {
    target == number
      and any Vault.read_generation(reader, asked) returned found {
        identical(reader.ledger, source.ledger) and asked == number and found == written
      }
  }

  generation = source.read_generation(number)
  taken = generation.taken

  // A file that's left out, or that failed only one read, may be another backup with this number.
  generation_file.check_can_replace(@folder, @ledger, number, taken)
  @write_generation(number, generation)

  var ledger = copy @ledger
  ledger.add_generation(number, taken)
  @save_ledger(ledger)
  _ = @left_out.swap_remove(number)
}

// One save sets it aside and displaces the one before, so a kill leaves just one to be taken back.
pub fn Vault.set_aside(edit self, number: Number) {
  proved require @ledger.generations.has(number)

  if @ledger.set_aside != number {
    @check_only_name(file_name(number))
    if @ledger.set_aside is some(earlier) { @check_only_name(file_name(earlier)) }
  }

  var ledger = copy @ledger
  ledger.put_aside(number, Clock.now())
  @save_ledger(ledger)
}

// The file goes first, so this can make room on a full disk. A generation may be discarded twice,
// since the first run may have died before the ledger was durable. `is_named` says that the
// operator has just asked for it, and that it doesn't merely follow from an earlier discard.
pub fn Vault.delete_generation(edit self, number: Number, is_named: Bool = false) {
  claim before io.Folder.remove(_, name, _) { name == file_name(number) }
  claim @ledger.matches(old @ledger)
  claim every gone in old @ledger.discarded { @ledger.discarded.has(gone) }
  claim @ledger.set_aside == old @ledger.set_aside or old @ledger.set_aside == number
  claim every other in old @ledger.generations { other == number or @ledger.generations.has(other) }
  claim if succeeds {
    io.Folder.remove returned _ and not @ledger.generations.has(number)
  }

  if number > @ledger.highest_generation { fail Problem("there's no generation {number}") }
  @check_only_name(file_name(number))
  @folder.remove(file_name(number))

  var ledger = copy @ledger
  ledger.remove_generation(number)
  if is_named { ledger.note_discard(number, Clock.now()) }
  @save_ledger(ledger)
  _ = @left_out.swap_remove(number)
}

// Removes what killed runs have left. The lock means that no save is under way. A file that can't
// be removed goes on holding up the final receipt.
pub fn Vault.remove_temporary_files(self) {
  claim before io.Folder.remove(_, name, _) {
    target_of_save(name) is some(target)
      and (target == ledger_name or target == roster_name or number_in(target) is not none)
  }

  for name in @folder.list_names() {
    {
      if is_own_temporary(@folder, name) { @folder.remove(name) }
    } catch e {
      Log.line("keeper: a temporary file remains: {e}")
    }
  }
}

// A finding that says whom a generation holds has exactly the badges in that generation's file.
spec fn has_found(number: Number, finding: Finding) -> Bool {
  if finding is :holds(found) {
    any Vault.read_file(_, asked) returned file {
      asked == number
        and file.sheets.parse() returns rows
        and every held: Badge { found.has(held) == rows.lists(held) }
    }
  } else {
    true
  }
}

// Reads every generation as it's stored, to see whom it still holds.
pub fn Vault.survey(self) -> Survey {
  claim if succeeds { io.Folder.sync returned _ }
  claim if succeeds {
    result.inspections.map(each => each.generation) == @ledger.generations
  }

  claim if succeeds {
    every inspection in result.inspections { has_found(inspection.generation, inspection.finding) }
  }

  // Every file but the ledger and the roster is either inspected or reported.
  claim if succeeds {
    last io.Folder.list_names returned names and every name in names {
      name == ledger_name
        or name == roster_name
        or result.other_files.has(name)
        or any inspection in result.inspections { file_name(inspection.generation) == name }
    }
  }

  // A killed run may have left a rename or a removal that a power cut would undo.
  @folder.sync()

  var inspections = List<Inspection>()
  for generation in @ledger.generations {
    inspections.push(Inspection { generation, finding: @inspect(generation) })
  }

  other_files = @folder.list_names().filter(name => not @is_accounted_for(name))
  Survey { time: Clock.now(), inspections, other_files }
}

// A generation's name isn't enough, since a file that arrived after the vault was opened isn't
// read.
fn Vault.is_accounted_for(self, name: Str) -> Bool {
  name == ledger_name
    or name == roster_name
    or (number_in(name) is some(number) and @ledger.generations.has(number))
}

fn Vault.inspect(self, number: Number) -> Finding {
  claim has_found(number, result)
  claim if result is :unreadable(_) { Vault.read_file failed _ or Sheets.parse failed _ }

  stored = @read_file(number).sheets.parse() catch e { return :unreadable("{e}") }
  :holds(Set.of(stored.volunteers + stored.former_ids.map(former => former.badge)))
}
