// Tests that a generation's file is accepted only under its own number, in its own vault.
import server/scenarios { remove_file, run_command, write_file }
import ../machine {
  back_up, bytes_of, file_in, output_of, read_registry, refusal_of, restored, with_machine,
  with_vault,
}
import ../samples { demo }
import ../sheets { Sheets }

test "January's file in June's place is damaged, and is mended from a mirror" with scenarios {
  with_vault([demo("january")], () => {
    _ = back_up(demo("june"))
    _ = output_of("mirror vault red")
    write_file("vault/000002.generation", bytes_of("vault/000001.generation"))

    expect refusal_of("restore vault 2 out").starts_with("vault/000002.generation is damaged")
    expect output_of("mirror vault red") == "Mirror 1 is up to date, with 2 generations.\n"
    expect restored(2) == demo("june")
  })
}

// No two of these are alike.
fn registry_for(folder: Str, number: Int) -> Sheets {
  files = demo("january")
  Sheets { ..files, families: files.families.replace("F1", "{folder}{number}") }
}

// Makes `vault`, its mirror `red`, and `other`, with three generations each. Returns each ledger
// that the vault and the mirror had on the way, by folder.
fn make_two_vaults() -> Map<Text, List<List<u8>>> {
  var ledgers = Map<Text, List<List<u8>>>()
  for command in ["init vault", "init other", "mirror vault red"] { _ = output_of(command) }
  for number in 0..=3 {
    if number > 0 {
      for folder in ["vault", "other"] { _ = back_up(registry_for(folder, number), to: folder) }
      _ = output_of("mirror vault red")
    }

    for folder in ["vault", "red"] {
      ledgers.get_or_insert(folder, []).push(bytes_of("{folder}/ledger"))
    }
  }

  ledgers
}

test "whichever file is put wherever, a restore gives that number's backup or is refused"
    with scenarios {
  with_machine(() => {
    ledgers = make_two_vaults()
    (source, from) = (each("vault", "red", "other"), each(1..=3))
    (target, to) = (each("vault", "red"), each(1..=3))
    write_file(file_in(target, to), bytes_of(file_in(source, from)))
    listed_count = each(0..=3)
    write_file("{target}/ledger", ledgers[target][listed_count])

    is_right = source != "other" and from == to
    expect run_command("list {target}").exit_code == if is_right { 0 } else { 1 }
    if run_command("restore {target} {to} out").exit_code == 0 {
      expect is_right and read_registry("out") == registry_for("vault", to)
    } else {
      expect not is_right
    }

    // As after any damage there, the vault has then learned nobody, so the mirror knows more.
    if not is_right and (target, to, listed_count) == ("vault", 1, 0) {
      expect refusal_of("mirror vault red").contains("it has an identifier that the vault")
      return
    }

    expect run_command("mirror vault red").stdout == "Mirror 1 is up to date, with 3 generations.\n"
    for folder in ["vault", "red"] {
      for number in 1..=3 {
        expect restored(number, from: folder) == registry_for("vault", number)
      }
    }
  })
}

test "a backup whose number was used again isn't restored as the later one" with scenarios {
  with_vault([demo("january")], () => {
    older = bytes_of("vault/ledger")
    _ = back_up(demo("june"))
    lost = bytes_of(file_in("vault", 2))
    write_file("vault/ledger", older)
    remove_file(file_in("vault", 2))
    _ = back_up(demo("january"))

    is_discarded = each(false, true)
    if is_discarded { _ = output_of("discard vault 2 --for-good") }
    write_file(file_in("vault", 2), lost)
    expect refusal_of("restore vault 2 out")
      .contains(if is_discarded { "is another backup" } else { "is damaged" })
  })
}
