// Opens a vault or a mirror, which takes its lock and reads its ledger and its roster.
part of vault

// A withdrawal that came first would follow the wrong links again.
const lost_changes_advice: LogLine = "Repeat any withdrawal that it has lost, after any correction"

// Waits until no other command is using the vault, and saves any badges that it has just learned.
pub fn open_to_edit(path: Path) -> Vault {
  var store = open_to_edit_without_saving(path)

  // A sweep or a discard could erase the only other record of whose they are.
  if store.has_unsaved_badges { store.save_ledger(store.ledger) }
  store
}

// Like `open_to_edit`, but a command that's then refused has changed nothing.
pub fn open_to_edit_without_saving(path: Path) -> Vault {
  claim never uses files except [files.read, io.Folder.open_to_edit, io.Folder.lock]

  store = open_vault_or_mirror_to_edit(path)
  store.check_is_vault()
  store
}

// Like `open_to_edit_without_saving`, but the folder may be a mirror, or have lost its roster.
pub fn open_vault_or_mirror_to_edit(path: Path) -> Vault {
  claim never uses files except [files.read, io.Folder.open_to_edit, io.Folder.lock]

  folder = io.Folder.open_to_edit(path)
  lock = folder.lock()
  load(path, folder, lock, is_open_to_edit: true)
}

// Waits until no command is changing the vault. It works on a full or a read-only disk.
pub fn open_to_read(path: Path) -> Vault {
  folder = io.Folder.open_to_read(path)
  lock = folder.lock(shared: true)
  load(path, folder, lock, is_open_to_edit: false)
}

// Releases the lock now. Otherwise that happens when the vault is dropped.
pub fn Vault.close(take self) { _ = take self }

// If it was only open to read, this waits for the other readers, and other commands may come first.
pub fn reopen_to_edit(take store: Vault) -> Vault {
  if store.is_open_to_edit { return store }
  path = copy store.path
  store.close()
  open_to_edit_without_saving(path)
}

pub fn Vault.check_roster(self) {
  if @roster_problem is some(reason) { fail Problem(reason) }
}

pub fn Vault.check_is_vault(self) {
  @check_roster()
  if @roster.is_mirror() {
    fail Problem("{@folder.name} is a mirror. Use its vault, or promote it if that's lost")
  }
}

fn load(path: Path, take folder: io.Folder, take lock: io.Lock, is_open_to_edit: Bool) -> Vault {
  claim if succeeds {
    any decode<Ledger>(_) returned found {
      found is some(saved)
        and result.ledger.remembers(saved)
        and result.ledger.notices == saved.notices
    }
  }

  // A generation isn't listed until everybody in it can be withdrawn.
  claim before Ledger.add_generation(target, number, _) {
    any io.Folder.read(_, name, _) returned stored {
      name == file_name(number)
        and decode<GenerationFile>(stored) is some(found)
        and found.sheets.parse() returns rows
        and every held: Badge {
          if rows.lists(held) { target.people.owners.has(held) }
        }
    }
  }

  file = folder.read(ledger_name) catch io.Error { reason: :missing, .. } {
    fail Problem("{folder.name} isn't a vault: it has no ledger")
  }

  saved = decode<Ledger>(file) else fail Problem("{folder.name_of(ledger_name)} is damaged")
  (own_roster, roster_problem) = load_roster(folder, saved)
  (ledger, left_out) = catching_up.catch_up(saved, folder, own_roster.is_mirror())

  has_unsaved_badges = ledger.people.owners.size > saved.people.owners.size
  if has_unsaved_badges {
    Log.line("keeper: the ledger is older than the backups. {lost_changes_advice}")
  }

  Vault {
    folder,
    _lock: lock,
    is_open_to_edit,
    path,
    roster: own_roster,
    roster_problem,
    has_unsaved_generations: ledger.generations.any(number => not saved.generations.has(number)),
    ledger,
    left_out,
    has_unsaved_badges,
  }
}

// Returns a blank roster in place of one that can't be read, along with the reason.
fn load_roster(folder: io.Folder, ledger: Ledger) -> (Roster, Text?) {
  blank = Roster(roster.new_tag())
  if (peek.roster_in(folder) catch e { return (blank, "{e}") }) is some(found) {
    return (found, none)
  }

  (blank, if ledger.has_roster { "{folder.name_of(roster_name)} is missing" } else { none })
}
