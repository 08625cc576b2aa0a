// Looks into a folder that may be a vault or a mirror, without waiting for its lock. That lock may
// be held by a command that's waiting for this one's.
import io
import ./checksummed { decode }
import ./file_names { ledger_name, number_in, roster_name, target_of_save }
import ./ledger { Ledger }
import ./place { Place }
import ./problem { Problem }
import ./roster { Home, Roster }

// Returns none if there's no roster, or no such folder.
pub fn roster_at(path: Path) -> Roster? { roster_in(try existing_folder(path)) }

pub fn roster_in(folder: io.Folder) -> Roster? {
  file = folder.read(roster_name) catch io.Error { reason: :missing, .. } { return none }
  decode<Roster>(file) else fail Problem("{folder.name_of(roster_name)} is damaged")
}

// Returns none if it can't be read.
pub fn ledger_at(place: Place) -> Ledger? {
  decode<Ledger>(io.read("{place.path()}/{ledger_name}") catch _ { return none })
}

pub fn has_ledger(place: Place) -> Bool { io.exists("{place.path()}/{ledger_name}") }
pub fn has_roster(place: Place) -> Bool { io.exists("{place.path()}/{roster_name}") }

// Whether that copy is at its path, or what may be the remains of it.
pub fn may_be_at(home: Home) -> Bool {
  folder = existing_folder(home.place.path()) else return false
  names = folder.list_names().map(name => "{target_of_save(name) else name}")
  if not names.any(name => name == ledger_name or number_in(name) is not none) { return false }
  if (roster_in(folder) catch _ { return true }) is some(found) { return found.tag == home.tag }

  // Only a vault that has never had a mirror is plainly another one.
  ledger_at(home.place)?.has_roster else true
}

fn existing_folder(path: Path) -> io.Folder? {
  io.Folder.open_to_read(path) catch io.Error { reason: :missing | :not_folder, .. } { return none }
}
