// What a generation's file holds, and whether a file is the right backup for its number.
import bytes { Bytes }
import io
import ./badge { History }
import ./checksummed { decode }
import ./file_names { file_name }
import ./ledger { Ledger, Number }
import ./problem { Problem }
import ./roster { Tag }
import ./sheets { Sheets }

pub data GenerationFile {
  taken: Moment,
  sheets: Sheets,

  // The badges of the volunteers who have been taken out, and nothing else of theirs. An older
  // ledger would otherwise have no way to learn their links.
  departed: List<History> = [],

  stamp: Stamp? = none,  // Only a file that an earlier build wrote has none.
}

pub GenerationFile is Bytes { is_saved = true }

// Says which generation a file is, and whose. A vault that an earlier build made has no tag, and is
// known by the time of its first backup, which is the same in all its ledgers that have it.
pub data Stamp { number: Number, vault: Tag?, first_taken: Moment? }

pub fn stamp_for(ledger: Ledger, number: Number) -> Stamp {
  Stamp {
    number,
    vault: ledger.vault_tag,
    first_taken: if ledger.vault_tag is none { ledger.taken.get(1) } else { none },
  }
}

type Verdict =
  | right

  // It doesn't belong under this number. That's damage, so a mend overwrites it.
  | misplaced

  // It may be the only copy of a sound backup, so it's neither read nor overwritten. A number can
  // be used twice if its generation was lost, along with the ledger that listed it.
  | another_backup

// `expected` is when the right backup was taken, if that's known.
fn judge(file: GenerationFile, ledger: Ledger, number: Number, expected: Moment?) -> Verdict {
  if is_misplaced(ledger, number, file.taken, file.stamp) { return :misplaced }
  if (expected else file.taken) == file.taken { :right } else { :another_backup }
}

// Whether a file that gives this time and this stamp is out of place under that number.
fn is_misplaced(ledger: Ledger, number: Number, taken: Moment, stamp: Stamp?) -> Bool {
  // Whatever was written for this vault is accepted under its own number, until that has another
  // time.
  claim if stamp == stamp_for(ledger, number) and (ledger.taken.get(number) else taken) == taken {
    not result
  }

  // Only that is, in a vault that has a tag.
  claim if ledger.vault_tag is not none and not result {
    stamp is some(own) and own.number == number and own.vault == ledger.vault_tag
  }

  if ledger.taken.get(number) is some(time) and time != taken and ledger.generations.has(number) {
    return true
  }

  if ledger.vault_tag is none {
    return is_misplaced_in_earlier_vault(ledger, number, taken, stamp)
  }

  stamp?.vault != ledger.vault_tag or stamp?.number != number
}

// This is only for a vault that an earlier build made. It has no tag, its files may have no stamps,
// and its ledger may lack their times, so a file is accepted unless something gives it away.
fn is_misplaced_in_earlier_vault(
  ledger: Ledger,
  number: Number,
  taken: Moment,
  stamp: Stamp?,
) -> Bool {
  if stamp is some(own) and (own.vault is not none or own.number != number) { return true }
  if ledger.taken.get(number) == taken { return false }
  match stamp {
    some(own) => own.first_taken is some(time) and (ledger.taken.get(1) else time) != time
    none => ledger.taken.any((_, time) => time == taken)
  }
}

// Fails unless the file under that number is sound, and is the right backup.
pub fn load(folder: io.Folder, ledger: Ledger, number: Number) -> GenerationFile {
  name = file_name(number)
  damage = "{folder.name_of(name)} is damaged"
  file = decode<GenerationFile>(folder.read(name)) else fail Problem(damage)
  match judge(file, ledger, number, expected: ledger.taken.get(number)) {
    :right => file
    :misplaced => fail Problem("{damage}: it's the file of another generation, or of another vault")
    :another_backup => fail another_backup(folder, number)
  }
}

// Fails if a copy of the backup that was taken at that time would overwrite another backup.
pub fn check_can_replace(folder: io.Folder, ledger: Ledger, number: Number, taken: Moment) {
  stored = folder.read(file_name(number)) catch _ { return }
  file = decode<GenerationFile>(stored) else return
  if judge(file, ledger, number, expected: taken) is :another_backup {
    fail another_backup(folder, number)
  }
}

fn another_backup(folder: io.Folder, number: Number) -> Problem {
  Problem("{folder.name_of(file_name(number))} is another backup")
}
