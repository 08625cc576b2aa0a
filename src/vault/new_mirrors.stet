// Makes the folder of a new mirror.
part of vault

// Makes a mirror with no generations in a new or empty folder, or finishes a killed run's.
pub fn Vault.create_mirror(edit self, path: Path, its_roster: Roster) {
  io.make_private_folders(path)
  folder = io.Folder.open_to_edit(path)

  // The lock on a folder that isn't empty may be held by a command that's waiting for this vault.
  check_is_free(folder, its_roster.tag)
  _lock = folder.lock()
  check_is_free(folder, its_roster.tag)

  // The vault's tag is saved first, so that a second run can recognize the folder.
  write_roster(@folder, @roster)
  @settle()
  write_roster(folder, its_roster)
  write_ledger(folder, @ledger.for_mirror(Ledger()))
}

fn check_is_free(folder: io.Folder, tag: Tag) {
  for name in folder.list_names() {
    is_own =
      is_own_temporary(folder, name) or (name == roster_name and peek.roster_in(folder)?.tag == tag)
    if not is_own {
      fail Problem("{folder.name} isn't empty, and isn't a mirror of this vault")
    }
  }
}
