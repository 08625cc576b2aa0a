// Tests `join` and `separate`.
import tasks
import server/scenarios { read_file_bytes, run_command, write_file }
import ../machine {
  back_up, bytes_of, expect_only_ann_is_gone, how_to_correct, is_ann_on_disk, is_listed, output_of,
  progress_of, read_registry, refusal_of, remove_demo_registries, restored, shows_ann, verdicts_in,
  with_machine, with_vault, withdraw_ann, write_registry,
}
import ../samples { demo, june_with_links, missing_link, wrong_link }
import ../sheets { Sheets }

// Generation 1 is January, and generation 2 is June with a mistake in its links.
fn mistaken_backups(links: Str) -> List<Sheets> { [demo("january"), june_with_links(links)] }

const join_ann = "join vault S41 2026-02-15 V7 2024-03-01"
const separate_cleo = "separate vault V7 2026-05-20"
const ann_line = "One volunteer: V7 issued 2024-03-01, S41 issued 2026-02-15.\n"

test "after a missing link, Ann can be joined, and then withdraws as one" with scenarios {
  with_vault(mistaken_backups(missing_link), () => {
    expect refusal_of("backup vault june").contains("which belong to two people")

    expect output_of(join_ann) == ann_line
    expect restored(1) == demo("january") and restored(2) == june_with_links(missing_link)
    expect output_of("backup vault june") == "Saved generation 3.\n"

    remove_demo_registries()
    expect output_of("withdraw vault S41 2026-02-15").contains("FINAL RECEIPT")
    expect not is_ann_on_disk()
    expect_only_ann_is_gone()
  })
}

test "a join is refused until both have withdrawn, and then keeps both notices" with scenarios {
  with_vault(mistaken_backups(missing_link), () => {
    command = each(join_ann, "join vault V7 2024-03-01 S41 2026-02-15")
    _ = output_of("withdraw vault S41 2026-02-15")
    expect refusal_of(command)
      == "S41 issued 2026-02-15 has withdrawn, so withdraw V7 issued 2024-03-01 first"
    expect restored(1) == demo("january")

    _ = output_of("{withdraw_ann} --no-sweep")
    for _ in 1..=2 { expect output_of(command) == ann_line }
    receipts = run_command("receipt vault").stdout
    expect verdicts_in(receipts) == ["Withdrawal 1: NOT FINISHED", "Withdrawal 2: NOT FINISHED"]
    expect receipts.count("  volunteer: V7 issued 2024-03-01, S41 issued 2026-02-15\n") == 2

    expect verdicts_in(output_of(withdraw_ann)) == ["Withdrawal 1: FINAL RECEIPT"]
    expect_only_ann_is_gone()
  })
}

test "somebody who was enrolled twice is joined, and a withdrawal removes both" with scenarios {
  with_vault(() => {
    expect output_of("join vault V7 2026-05-20 V8 2024-04-12")
      == "One volunteer: V8 issued 2024-04-12, V7 issued 2026-05-20.\n"
    expect restored(2) == demo("june")
    expect refusal_of("backup vault june").ends_with("lead back to one person. {how_to_correct}")

    _ = output_of("withdraw --no-sweep vault V8 2024-04-12")
    expect output_of("restore vault 2 out")
      == "Restored generation 2, without 2 withdrawn volunteers.\n"
    expect read_registry("out").volunteers == "id,issued,name\nS41,2026-02-15,Ann Okafor\n"
  })
}

test "after a wrong link, Cleo can be separated, and stays when Ann withdraws" with scenarios {
  with_vault(mistaken_backups(wrong_link), () => {
    expect output_of(separate_cleo)
      == "One volunteer: V7 issued 2026-05-20.\nOne volunteer: V7 issued 2024-03-01.\n"
    expect output_of(join_ann) == ann_line
    expect output_of("backup vault june") == "Saved generation 3.\n"
    expect restored(2) == june_with_links(wrong_link)

    expect output_of("{withdraw_ann} --no-sweep")
      == "Withdrawal 1 is acknowledged, for V7 issued 2024-03-01.\n"
    expect output_of("restore vault 2 out")
      == "Restored generation 2, without 1 withdrawn volunteer.\n"
    out = read_registry("out")
    expect out.volunteers == "id,issued,name\nV8,2024-04-12,Ben Okafor\nV7,2026-05-20,Cleo Marsh\n"
    expect out.former_ids == "volunteer,former_id,issued\n"
    expect_only_ann_is_gone()

    remove_demo_registries()
    expect verdicts_in(output_of("sweep vault")) == ["Withdrawal 1: FINAL RECEIPT"]
    expect not is_ann_on_disk() and restored(2) == out
  })
}

test "a wrong link holds up Ann's receipt until it's swept, and Cleo loses only that"
    with scenarios {
  with_vault(mistaken_backups(wrong_link), () => {
    _ = output_of(separate_cleo)
    _ = output_of("{withdraw_ann} --no-sweep")
    expect progress_of("receipt vault").has("generation 2 is waiting for a sweep")
    expect output_of("restore vault 2 out") == "Restored generation 2.\n"
    expect read_registry("out") == june_with_links(missing_link)

    expect verdicts_in(output_of("sweep vault")) == ["Withdrawal 1: FINAL RECEIPT"]
    expect restored(2) == june_with_links(missing_link)
  })
}

test "when the carrier of a wrong link withdraws, Ann keeps everything" with scenarios {
  with_vault(mistaken_backups(wrong_link), () => {
    for command in [separate_cleo, join_ann, "withdraw vault V7 2026-05-20"] {
      _ = output_of(command)
    }

    expect restored(1) == demo("january")
    expect restored(2).answers == demo("june").answers.replace("V7,A,red,2026-05-21\n", "")
  })
}

test "a separation leaves the others together, and can be repeated" with scenarios {
  with_vault(mistaken_backups(wrong_link), () => {
    _ = output_of(join_ann)
    cleo_line = "One volunteer: V7 issued 2026-05-20.\n"
    expect output_of(separate_cleo) == cleo_line + ann_line
    expect output_of(separate_cleo) == cleo_line
  })
}

test "a separation can't undo a withdrawal, or take an unknown identifier" with scenarios {
  with_vault(mistaken_backups(wrong_link), () => {
    _ = output_of("{withdraw_ann} --no-sweep")
    expect refusal_of(separate_cleo).starts_with("V7 issued 2026-05-20 has withdrawn")
    expect refusal_of("separate vault V9 2026-05-20").starts_with("no backup has had V9")
    expect refusal_of("separate vault V8 March").starts_with("issued has to be like")
  })
}

test "corrections that an older ledger has lost can be given again" with scenarios {
  with_machine(() => {
    _ = output_of("init vault")
    empty_ledger = bytes_of("vault/ledger")
    for at, files in [demo("january"), june_with_links(wrong_link), demo("june")] {
      if at == 2 {
        for command in [separate_cleo, join_ann] { _ = output_of(command) }
      }

      _ = back_up(files)
    }

    write_file("vault/ledger", empty_ledger)
    expect run_command("restore vault 3 out").stderr.contains(how_to_correct)

    // A refusal doesn't even save what the ledger has caught up on.
    expect run_command("separate vault V9 2026-05-20").exit_code == 1
    expect run_command("join vault V9 2026-05-20 V7 2026-05-20").exit_code == 1
    expect read_file_bytes("vault/ledger") == empty_ledger

    for command in each([separate_cleo, join_ann], [join_ann, separate_cleo]) {
      expect run_command(command).exit_code == 0
    }

    expect restored(2) == june_with_links(wrong_link) and restored(3) == demo("june")
    expect verdicts_in(output_of(withdraw_ann)) == ["Withdrawal 1: FINAL RECEIPT"]
    expect_only_ann_is_gone()
  })
}

test "whatever fails, a correction that's reported survives a power cut" with scenarios {
  (links, command, anns_identifiers) = each(
    (missing_link, join_ann, "V7 issued 2024-03-01, S41 issued 2026-02-15"),
    (wrong_link, separate_cleo, "V7 issued 2024-03-01"),
  )

  with_vault(mistaken_backups(links), () => {
    var printed = simulate(() => run_command(command)).stdout
    if each(false, true) { printed = output_of(command) }
    scenarios.power_loss()

    expect restored(1) == demo("january") and restored(2) == june_with_links(links)
    if not printed.is_empty() {
      expect output_of(withdraw_ann).contains("  volunteer: {anns_identifiers}\n")
    }
  })
}

test "whatever fails in a mistaken backup, its generation outlasts the correction" with scenarios {
  with_vault(mistaken_backups(missing_link), () => {
    mistaken = june_with_links("V7,T1,2025-01-01\n")
    write_registry("live", mistaken)
    _ = simulate(() => run_command("backup vault live"))
    scenarios.power_loss()
    if not is_listed(3) { return }

    _ = output_of("separate vault T1 2025-01-01")
    expect restored(3) == mistaken
  })
}

test "corrections at the same time as other commands lose nothing" with scenarios {
  with_vault(mistaken_backups(wrong_link), () => {
    commands: List<Text> = [
      separate_cleo,
      "withdraw vault V8 2024-04-12",
      join_ann,
      "backup vault january",
    ]
    results = simulate(only: [:slow], () => tasks.map(commands, command => run_command(command)))
    expect results.all(result => result.exit_code == 0)

    _ = output_of(withdraw_ann)
    expect restored(2).answers.lines()[1..] == ["V7,A,red,2026-05-21"]
    expect restored(3).answers.lines().size == 1
  })
}

test "a join that races a withdrawal comes before it, or is refused" with scenarios {
  with_vault(mistaken_backups(missing_link), () => {
    commands: List<Text> = [join_ann, withdraw_ann]
    results = simulate(only: [:slow], () => tasks.map(commands, command => run_command(command)))
    expect results[1].exit_code == 0 and not shows_ann(restored(1))
    expect results[0].exit_code == if shows_ann(restored(2)) { 1 } else { 0 }
  })
}
