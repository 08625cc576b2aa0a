// These tests put old and misplaced files in a vault, and run the real main on a simulated machine.
import server/scenarios { remove_file, run_command, write_file }
import ./machine {
  back_up, bytes_of, expect_only_ann_is_gone, file_in, move_folder, output_of, progress_of,
  read_registry, refusal_of, restored, with_machine, with_vault, withdraw_ann,
}
import ./samples { demo, june_with_ann_as_t2 }

test "January's file in June's place is damaged, and is mended from a mirror" with scenarios {
  with_vault([demo("january")], () => {
    _ = back_up(demo("june"))
    _ = output_of("mirror vault red")
    write_file("vault/000002.generation", bytes_of("vault/000001.generation"))

    expect refusal_of("restore vault 2 out").starts_with("vault/000002.generation is damaged")
    expect output_of("mirror vault red") == "Mirror 1 is up to date, with 2 generations.\n"
    expect restored(2) == demo("june")
  })
}

// No two of these are alike.
fn registry_for(folder: Str, number: Int) -> Sheets {
  files = demo("january")
  Sheets { ..files, families: files.families.replace("F1", "{folder}{number}") }
}

// Makes `vault`, its mirror `red`, and `other`, with three generations each. Returns each ledger
// that the vault and the mirror had on the way, by folder.
fn make_two_vaults() -> Map<Text, List<List<u8>>> {
  var ledgers = Map<Text, List<List<u8>>>()
  for command in ["init vault", "init other", "mirror vault red"] { _ = output_of(command) }
  for number in 0..=3 {
    if number > 0 {
      for folder in ["vault", "other"] { _ = back_up(registry_for(folder, number), to: folder) }
      _ = output_of("mirror vault red")
    }

    for folder in ["vault", "red"] {
      ledgers.get_or_insert(folder, []).push(bytes_of("{folder}/ledger"))
    }
  }

  ledgers
}

test "whichever file is put wherever, a restore gives that number's backup or is refused"
    with scenarios {
  with_machine(() => {
    ledgers = make_two_vaults()
    (source, from) = (each("vault", "red", "other"), each(1..=3))
    (target, to) = (each("vault", "red"), each(1..=3))
    write_file(file_in(target, to), bytes_of(file_in(source, from)))
    listed_count = each(0..=3)
    write_file("{target}/ledger", ledgers[target][listed_count])

    is_right = source != "other" and from == to
    expect run_command("list {target}").exit_code == if is_right { 0 } else { 1 }
    if run_command("restore {target} {to} out").exit_code == 0 {
      expect is_right and read_registry("out") == registry_for("vault", to)
    } else {
      expect not is_right
    }

    // As after any damage there, the vault has then learned nobody, so the mirror knows more.
    if not is_right and (target, to, listed_count) == ("vault", 1, 0) {
      expect refusal_of("mirror vault red").contains("it has an identifier that the vault")
      return
    }

    expect run_command("mirror vault red").stdout == "Mirror 1 is up to date, with 3 generations.\n"
    for folder in ["vault", "red"] {
      for number in 1..=3 {
        expect restored(number, from: folder) == registry_for("vault", number)
      }
    }
  })
}

test "a backup whose number was used again isn't restored as the later one" with scenarios {
  with_vault([demo("january")], () => {
    older = bytes_of("vault/ledger")
    _ = back_up(demo("june"))
    lost = bytes_of(file_in("vault", 2))
    write_file("vault/ledger", older)
    remove_file(file_in("vault", 2))
    _ = back_up(demo("january"))

    is_discarded = each(false, true)
    if is_discarded { _ = output_of("discard vault 2 --for-good") }
    write_file(file_in("vault", 2), lost)
    expect refusal_of("restore vault 2 out")
      .contains(if is_discarded { "is another backup" } else { "is damaged" })
  })
}

// The build before stamps backed up January, made the mirror `red`, withdrew Ann, and backed up
// June without telling the mirror.
const earlier_builds_folders = embed "../test/vault_before_stamps/"

// This is another vault, whose ledger is too old to have its generations' times.
const first_builds_vault = embed "../test/vault_before_mirrors/"

// Writes the vault from before stamps, its mirror `red`, and `first`, which is from before mirrors.
fn write_earlier_builds_vaults() {
  for (name, contents) in earlier_builds_folders { write_file(name, contents) }
  for (name, contents) in first_builds_vault { write_file("first/{name}", contents) }
  scenarios.wait(1h)
}

test "an earlier build's mirror restores, and counts once it has been seen" with scenarios {
  with_machine(() => {
    write_earlier_builds_vaults()
    expect restored(1, from: "red") == restored(1)
    expect_only_ann_is_gone()
    move_folder("red", "away")
    expect progress_of("receipt vault").last()
      == "mirror 1: not finished: it's away, and isn't at /here/red"

    move_folder("away", "red")
    _ = output_of("sweep vault")
    move_folder("red", "away")
    expect output_of("receipt vault").contains("mirror 1: finished when last seen")
  })
}

test "a misplaced file is damaged in an earlier build's vault too" with scenarios {
  with_machine(() => {
    write_earlier_builds_vaults()
    _ = output_of("init other")
    for _ in 1..=3 { _ = back_up(demo("june"), to: "other") }
    for command in ["mirror vault red", "withdraw vault V7 2026-05-20"] { _ = output_of(command) }
    saved = [1, 2].map(number => restored(number))

    // Generation 1 has no stamp, generation 2 has been rewritten with one, and there's no third.
    (source, from, to) = each(
      ("vault", 1, 2),
      ("vault", 2, 1),
      ("first", 1, 1),
      ("first", 2, 2),
      ("other", 2, 2),
      ("vault", 1, 3),
      ("vault", 2, 3),
      ("other", 3, 3),
    )

    write_file(file_in("vault", to), bytes_of(file_in(source, from)))
    expect refusal_of("restore vault {to} out").contains("is damaged")
    if to == 3 { _ = output_of("discard vault 3 --for-good") }
    _ = output_of("mirror vault red")
    expect [1, 2].map(number => restored(number)) == saved
  })
}

test "two vaults from earlier builds tell their new backups apart" with scenarios {
  with_machine(() => {
    write_earlier_builds_vaults()

    // It's as if the earlier build had just made it.
    write_file("other/ledger", checksummed.wrap(bytes.encode(Ledger())))
    for _ in 1..=3 { _ = back_up(demo("june"), to: "other") }
    older = bytes_of("vault/ledger")
    _ = back_up(demo("june"))
    write_file("vault/ledger", older)
    expect restored(3) == restored(2)

    write_file(file_in("vault", 3), bytes_of(file_in("other", 3)))
    expect refusal_of("restore vault 3 out").contains("is damaged")
  })
}

// Only a ledger with no times accepts such a file.
test "a link is followed in a generation whose identifiers the ledger never saw" with scenarios {
  with_machine(() => {
    for (name, contents) in first_builds_vault { write_file("vault/{name}", contents) }
    sheets = Sheets {
      ..june_with_ann_as_t2(),
      former_ids: "volunteer,former_id,issued\nT2,V7,2024-03-01\n",
    }

    foreign = GenerationFile { taken: Clock.now(), sheets }
    write_file(file_in("vault", 2), checksummed.wrap(bytes.encode(foreign)))
    _ = output_of(withdraw_ann)
    expect_only_ann_is_gone()
  })
}
