// Tests the vaults and mirrors that earlier builds wrote, which are kept in test/.
import server/scenarios { remove_file, write_file }
import ../checksummed
import ../generation_file { GenerationFile }
import ../ledger { Ledger }
import ../machine {
  back_up, bytes_of, clean_refusal_of, expect_only_ann_is_gone, file_in, is_ann_on_disk, listing,
  mirror_lines, move_folder, output_of, progress_of, refusal_of, restored, with_machine,
  withdraw_ann,
}
import ../samples { demo, june_with_ann_as_t2 }
import ../sheets { Sheets }

// The build before mirrors backed up the demo into it, and saved Ann's notice without a sweep.
// Its ledger is too old to have its generations' times.
const vault_before_mirrors = embed "../../test/vault_before_mirrors/"

// The build before undiscard backed up the demo into it, and discarded generation 1.
const vault_before_undiscard = embed "../../test/vault_before_undiscard/"

// The build before stamps backed up January, made the mirror `red`, withdrew Ann, and backed up
// June without telling the mirror.
const vault_before_stamps = embed "../../test/vault_before_stamps/"

test "a vault from before there were mirrors can have one" with scenarios {
  with_machine(() => {
    for (name, contents) in vault_before_mirrors { write_file("vault/{name}", contents) }
    expect mirror_lines("receipt vault", is_final: false).is_empty()
    expect output_of("mirror vault a") == "Mirror 1 is up to date, with 2 generations.\n"

    remove_file("vault/000001.generation")
    expect mirror_lines("sweep vault", is_final: true) == ["1: finished"]
    expect not is_ann_on_disk()
    expect_only_ann_is_gone()
  })
}

test "a vault from before there was an undiscard has nothing set aside" with scenarios {
  with_machine(() => {
    for (name, contents) in vault_before_undiscard { write_file("vault/{name}", contents) }
    expect listing() == ["Generation 2"]
    expect clean_refusal_of("undiscard vault 1") == "generation 1 isn't set aside"

    for command in ["discard vault 2", "undiscard vault 2"] { _ = output_of(command) }
    expect restored(2) == demo("june")
  })
}

// Writes the vault from before stamps, its mirror `red`, and `first`, which is from before mirrors.
fn write_earlier_builds_vaults() {
  for (name, contents) in vault_before_stamps { write_file(name, contents) }
  for (name, contents) in vault_before_mirrors { write_file("first/{name}", contents) }
  scenarios.wait(1h)
}

test "an earlier build's mirror restores, and counts once it has been seen" with scenarios {
  with_machine(() => {
    write_earlier_builds_vaults()
    expect restored(1, from: "red") == restored(1)
    expect_only_ann_is_gone()
    move_folder("red", "away")
    expect progress_of("receipt vault").last()
      == "mirror 1: not finished: it's away, and isn't at /here/red"

    move_folder("away", "red")
    _ = output_of("sweep vault")
    move_folder("red", "away")
    expect output_of("receipt vault").contains("mirror 1: finished when last seen")
  })
}

test "a misplaced file is damaged in an earlier build's vault too" with scenarios {
  with_machine(() => {
    write_earlier_builds_vaults()
    _ = output_of("init other")
    for _ in 1..=3 { _ = back_up(demo("june"), to: "other") }
    for command in ["mirror vault red", "withdraw vault V7 2026-05-20"] { _ = output_of(command) }
    saved = [1, 2].map(number => restored(number))

    // Generation 1 has no stamp, generation 2 has been rewritten with one, and there's no third.
    (source, from, to) = each(
      ("vault", 1, 2),
      ("vault", 2, 1),
      ("first", 1, 1),
      ("first", 2, 2),
      ("other", 2, 2),
      ("vault", 1, 3),
      ("vault", 2, 3),
      ("other", 3, 3),
    )

    write_file(file_in("vault", to), bytes_of(file_in(source, from)))
    expect refusal_of("restore vault {to} out").contains("is damaged")
    if to == 3 { _ = output_of("discard vault 3 --for-good") }
    _ = output_of("mirror vault red")
    expect [1, 2].map(number => restored(number)) == saved
  })
}

test "two vaults from earlier builds tell their new backups apart" with scenarios {
  with_machine(() => {
    write_earlier_builds_vaults()

    // It's as if the earlier build had just made it.
    write_file("other/ledger", checksummed.encode(Ledger()))
    for _ in 1..=3 { _ = back_up(demo("june"), to: "other") }
    older = bytes_of("vault/ledger")
    _ = back_up(demo("june"))
    write_file("vault/ledger", older)
    expect restored(3) == restored(2)

    write_file(file_in("vault", 3), bytes_of(file_in("other", 3)))
    expect refusal_of("restore vault 3 out").contains("is damaged")
  })
}

// Only a ledger with no times accepts such a file.
test "a link is followed in a generation whose identifiers the ledger never saw" with scenarios {
  with_machine(() => {
    for (name, contents) in vault_before_mirrors { write_file("vault/{name}", contents) }
    sheets = Sheets {
      ..june_with_ann_as_t2(),
      former_ids: "volunteer,former_id,issued\nT2,V7,2024-03-01\n",
    }

    foreign = GenerationFile { taken: Clock.now(), sheets }
    write_file(file_in("vault", 2), checksummed.encode(foreign))
    _ = output_of(withdraw_ann)
    expect_only_ann_is_gone()
  })
}
