// Tests which files the keeper takes for its own temporary ones, and so deletes.
import server/scenarios { read_file, run_command, write_file }
import ../machine { make_symlink, progress_of, with_vault, withdraw_ann }

test "a sweep keeps a file that only looks like one of the keeper's" with scenarios {
  with_vault(() => {
    name = ".notes.0123456789abcdef.saving~"
    write_file("vault/{name}", "my notes")
    _ = run_command(withdraw_ann)
    expect read_file("vault/{name}") == "my notes"
    expect progress_of("sweep vault")
      == ["finished generations: 1, 2", "another file may hold their rows: {name}"]
  })
}

// Draws a file name from the parts of a temporary file's, and says whether a save could leave it.
fn each_look_alike() -> (Text, Bool) {
  (target, is_own_target) = each(
    ("ledger", true),
    ("mirrors.roster", true),
    ("000001.generation", true),
    ("1234567.generation", true),
    ("", false),
    ("notes", false),
    ("ledger.old", false),
    ("my.ledger", false),
    ("1.generation", false),
    ("000000.generation", false),
    ("ledger.0123456789abcdef.saving~", false),
  )

  (pattern, is_own_pattern) = each(
    (".*.0123456789abcdef.saving~", true),
    ("*.0123456789abcdef.saving~", false),
    ("..*.0123456789abcdef.saving~", false),
    (".*.0123456789abcdef.saving", false),
    (".*.0123456789abcdef", false),
    (".*.0123456789abcde.saving~", false),
    (".*.0123456789ABCDEF.saving~", false),
    (".*.copy-from-friday.saving~", false),
    (".*.saving~", false),
    (".partial-tree-of-*", false),
  )

  (pattern.replace("*", target), is_own_target and is_own_pattern)
}

test "a temporary file is the keeper's only if it's a ledger's, a roster's or a generation's"
    with scenarios {
  with_vault(() => {
    (name, is_own) = each_look_alike()
    write_file("vault/{name}", "rows")
    expect run_command(withdraw_ann).exit_code == if is_own { 0 } else { 3 }
    expect (read_file("vault/{name}") is none) == is_own

    write_file("new/{name}", "rows")
    expect run_command("init new").exit_code == if is_own { 0 } else { 1 }
  })
}

test "a link with a temporary file's name stays, since its rows are elsewhere" with scenarios {
  with_vault(() => {
    make_symlink("../june/answers.csv", "vault/.ledger.0123456789abcdef.saving~")
    expect progress_of(withdraw_ann).last()
      == "another file may hold their rows: .ledger.0123456789abcdef.saving~"
  })
}
