// The names of the files in a vault or a mirror.
import file_details
import io
import ./ledger { Number }

pub const ledger_name = "ledger"
pub const roster_name = "mirrors.roster"

pub fn file_name(number: Number) -> Text { "{number.zero_pad(6)}.generation" }

pub fn number_in(name: Str) -> Number? {
  number = try Number.of(try name.trim_suffix(".generation").to_int())
  if file_name(number) == name { number } else { none }
}

expect number_in("000012.generation") == 12
expect number_in(each("12.generation", "000012", "000000.generation", "000012.generation~")) is none

const hex_digits = ascii_set("0123456789abcdef")

// A save of NAME writes to .NAME.TAG.saving~ first, where the tag is 16 hex digits. Returns NAME.
pub fn target_of_save(name: Str) -> Str? {
  (target, tag) = (try (try name.strip_prefix(".")).strip_suffix(".saving~")).cut_last('.')
  if tag is some(digits) and digits.size == 16 and digits.skip(0, hex_digits) == 16 {
    target
  } else {
    none
  }
}

// Whether a killed save of one of the keeper's files could have left it. Other programs' saves
// leave such files too, so the form of the name isn't enough.
pub fn is_own_temporary(folder: io.Folder, name: Str) -> Bool {
  target = target_of_save(name) else return false
  (target == ledger_name or target == roster_name or number_in(target) is not none)
    and file_details.metadata_in(folder, name)?.kind == :file
}
