fn home(name: Str) -> Home {
  Home { tag: copy name.bytes, place: Place { text: "/{name}" } }
}

fn vault_with(names: [Str]) -> Roster {
  var roster = Roster(home("vault").tag)
  for at, name in names { expect roster.add(home(name)) == at + 1 }
  roster
}

fn Roster.as_seen_by(self, name: Str) -> Roster { @for_mirror(home(name).tag, home("vault").place) }

test "a mirror has the vault's list, and may know more than an earlier one" {
  (earlier, later) = (vault_with(["a"]), vault_with(["a", "b"]))
  expect later.as_seen_by("a").is_mirror() and not later.is_mirror()
  expect later.as_seen_by("a").numbers() == [1, 2]
  expect later.knows_mirrors_of(earlier.as_seen_by("a"))
  expect not earlier.knows_mirrors_of(later.as_seen_by("a"))
}

test "an unlisted mirror is the vault's own only where the vault made it" {
  found = vault_with(["a", "b"]).as_seen_by("b")
  expect vault_with(["a"]).has_left_unlisted(found, home("b").place)
  expect not vault_with(["a"]).has_left_unlisted(found, home("a").place)
  expect not vault_with(["a", "b"]).has_left_unlisted(found, home("b").place)
  expect not Roster(home("other").tag).has_left_unlisted(found, home("b").place)
}
