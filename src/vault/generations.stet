// Reads, writes, copies and deletes generations.
part of vault

pub data Generation { taken: Moment, contents: Scrubbed, departed_earlier: List<History> = [] }

fn Vault.read_file(self, number: Number) -> GenerationFile {
  claim if succeeds {
    any io.Folder.read(_, name, _) returned file {
      name == file_name(number) and decode<GenerationFile>(file) == result
    }
  }

  // It's the backup that the ledger has on record under that number.
  claim if succeeds and @ledger.taken.get(number) is some(time) { result.taken == time }

  // It was written under that number, for this vault or a mirror of it.
  claim if succeeds and @ledger.vault_tag is not none {
    result.stamp is some(stamp) and stamp.number == number and stamp.vault == @ledger.vault_tag
  }

  match @state_of(number) {
    :listed | :set_aside | :displaced => generation_file.load(@folder, @ledger, number)
    :left_out(reason) => fail Problem(reason)
    :deleted | :absent | :unused => fail Problem("there's no generation {number}")
  }
}

pub fn Vault.time_taken(self, number: Number) -> Moment {
  claim if succeeds { @ledger.generations.has(number) }

  @read_file(number).taken
}

pub fn Vault.can_read(self, number: Number) -> Bool {
  _ = @read_file(number) catch _ { return false }
  true
}

// The files are a valid registry, and nobody in it has withdrawn.
pub spec fn Vault.is_fit_to_write(self, files: Sheets) -> Bool {
  files.parse() returns rows and every held: Badge {
    if rows.lists(held) { not @ledger.is_withdrawn(held) }
  }
}

// `contents` came from scrubbing these files of all who have withdrawn, and of nobody else.
pub spec fn Vault.has_scrubbed(self, files: Sheets, contents: Scrubbed) -> Bool {
  any scrub.scrub(original, withdrawn, people) returned scrubbed {
    original == files
      and identical(people, @ledger.people)
      and scrubbed == contents
      and every held: Badge { withdrawn.has(held) == @ledger.is_withdrawn(held) }
  }
}

// This is the only way for rows to leave the vault. It applies every notice, and not only the
// outstanding ones, in case somebody has put an old copy of the file back.
pub fn Vault.read_generation(self, number: Number) -> Generation {
  claim if succeeds { @is_fit_to_write(result.contents.sheets) }
  claim if succeeds {
    any Vault.read_file(_, asked) returned file {
      asked == number and result.taken == file.taken and @has_scrubbed(file.sheets, result.contents)
    }
  }

  // A volunteer whom the ledger knows, and who hasn't withdrawn, keeps their row and their answers,
  // whatever the generation's links say.
  claim if succeeds {
    any Vault.read_file(_, asked) returned file {
      asked == number
        and file.sheets.parse() returns stored
        and result.contents.sheets.parse() returns kept
        and every volunteer in stored.volunteers {
          if @ledger.people.owners.has(volunteer) and not @ledger.is_withdrawn(volunteer) {
            kept.keeps_rows_of(volunteer, stored)
          }
        }
    }
  }

  GenerationFile { taken, sheets, departed, .. } = @read_file(number)
  contents = scrub.scrub(sheets, @ledger.withdrawn_badges(), @ledger.people)
  Generation { taken, contents, departed_earlier: departed }
}

// A rename or a removal affects one name. Any other would keep the rows, out of the keeper's sight.
pub fn Vault.check_only_name(self, number: Number) {
  name = file_name(number)
  existing = file_details.metadata_in(@folder, name) else return
  if existing.kind is not :file { fail Problem("{@folder.name_of(name)} isn't a regular file") }
  if existing.links > 1 {
    fail Problem("{@folder.name_of(name)} has another hard link, which would keep the old rows")
  }
}

pub fn Vault.write_generation(self, number: Number, take generation: Generation) {
  proved require @is_fit_to_write(generation.contents.sheets)
  claim before io.Folder.save(_, name, _, _, _) { name == file_name(number) }
  claim if succeeds { io.Folder.save(durable: true) returned _ }

  @check_only_name(number)
  file = GenerationFile {
    taken: generation.taken,
    sheets: generation.contents.sheets,
    departed: generation.departed_earlier + generation.contents.departed,
    stamp: generation_file.stamp_for(@ledger, number),
  }

  @folder.save(file_name(number), encode(file))
}

// Copies a generation from the vault or the mirror that has the same notices as this one.
pub fn Vault.copy_generation(edit self, source: Vault, number: Number) {
  proved require source.ledger.matches(@ledger)
  claim @ledger.matches(old @ledger)
  claim every listed in old @ledger.generations { @ledger.generations.has(listed) }

  // What's written is that generation, as a restore from the source would give it.
  claim before Vault.write_generation(_, target, written) {
    target == number
      and any Vault.read_generation(reader, asked) returned found {
        identical(reader.ledger, source.ledger) and asked == number and found == written
      }
  }

  generation = source.read_generation(number)
  taken = generation.taken

  // A file that's left out, or that failed only one read, may be another backup with this number.
  generation_file.check_can_replace(@folder, @ledger, number, taken)
  @write_generation(number, generation)

  var ledger = copy @ledger
  ledger.add_generation(number, taken)
  @save_ledger(ledger)
  _ = @left_out.swap_remove(number)
}

// The file goes first, so this can make room on a full disk. A generation may be discarded twice,
// since the first run may have died before the ledger was durable. `is_named` says that the
// operator has just asked for it, and that it doesn't merely follow from an earlier discard.
pub fn Vault.delete_generation(edit self, number: Number, is_named: Bool = false) {
  claim before io.Folder.remove(_, name, _) { name == file_name(number) }
  claim @ledger.matches(old @ledger)
  claim every gone in old @ledger.discarded { @ledger.discarded.has(gone) }
  claim @ledger.set_aside == old @ledger.set_aside or old @ledger.set_aside == number
  claim every other in old @ledger.generations { other == number or @ledger.generations.has(other) }
  claim if succeeds {
    io.Folder.remove returned _ and not @ledger.generations.has(number)
  }

  if number > @ledger.highest_generation { fail Problem("there's no generation {number}") }
  @check_only_name(number)
  @folder.remove(file_name(number))

  var ledger = copy @ledger
  ledger.remove_generation(number)
  if is_named { ledger.note_discard(number, Clock.now()) }
  @save_ledger(ledger)
  _ = @left_out.swap_remove(number)
}
