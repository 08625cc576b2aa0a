// Tests how a ledger catches up with the generations that it doesn't list.
import server/scenarios { run_command, write_file }
import ../machine {
  back_up, bytes_of, expect_only_ann_is_gone, how_to_correct, is_ann_on_disk, make_hard_link,
  output_of, progress_of, read_registry, refusal_of, remove_demo_registries, remove_tree, restored,
  verdicts_in, with_vault, withdraw_ann, write_registry,
}
import ../samples { demo, june_with_ann_as_t2, june_with_links, missing_link, wrong_link }

test "a generation that a killed backup didn't list is found, and not overwritten" with scenarios {
  with_vault(() => {
    earlier_ledger = bytes_of("vault/ledger")
    _ = output_of("backup vault january")
    write_file("vault/ledger", earlier_ledger)

    expect output_of("backup vault june") == "Saved generation 4.\n"
    expect restored(3) == demo("january")
  })
}

// Ann becomes S41 and then T2, in generations 2 and 3. The ledger is then a copy from before those.
fn fall_behind_two_backups() {
  remove_demo_registries()
  older = bytes_of("vault/ledger")
  for files in [demo("june"), june_with_ann_as_t2()] { _ = back_up(files) }
  write_file("vault/ledger", older)
}

test "Ann is followed through generations that are newer than the ledger" with scenarios {
  with_vault([demo("january")], () => {
    fall_behind_two_backups()
    expect verdicts_in(run_command(withdraw_ann).stdout) == ["Withdrawal 1: FINAL RECEIPT"]
    expect not is_ann_on_disk()
    expect restored(3).answers.lines()[1..] == ["V8,A,red,2025-12-09", "V7,A,red,2026-05-21"]
  })
}

test "an older ledger is warned of, until it has caught up" with scenarios {
  with_vault([demo("january")], () => {
    fall_behind_two_backups()
    warning = "keeper: the ledger is older than the backups. Repeat any withdrawal that it has lost"
      + ", after any correction\n"
    expect run_command("restore vault 3 out").stderr == warning
    expect read_registry("out") == june_with_ann_as_t2()
    expect run_command("sweep vault").stderr == warning
    expect output_of("list vault").lines().size == 3
  })
}

test "a damaged generation that the ledger doesn't list holds up the later ones" with scenarios {
  with_vault([demo("january")], () => {
    fall_behind_two_backups()
    june = bytes_of("vault/000002.generation")
    write_file("vault/000002.generation", "rot")
    write_registry("live", june_with_ann_as_t2())

    // Only generation 2 says that S41 was V7.
    advice = "generation 2 has to be put back or discarded first"
    expect progress_of(withdraw_ann) == [
      "finished generations: 1",
      "another file may hold their rows: 000002.generation",
      "another file may hold their rows: 000003.generation",
    ]

    expect refusal_of("restore vault 3 out") == advice
    expect refusal_of("backup vault live") == "{advice}: vault/000002.generation is damaged"
    result = run_command("list vault")
    expect result.exit_code == 1
    expect result.stdout.lines()[1..] == [
      "Generation 2: can't be read: vault/000002.generation is damaged",
      "Generation 3: can't be read: {advice}",
    ]

    write_file("vault/000002.generation", june)
    expect run_command("sweep vault").exit_code == 0
    expect output_of("backup vault live") == "Saved generation 4, without 1 withdrawn volunteer.\n"
    remove_tree("live")
    expect not is_ann_on_disk()
  })
}

test "a generation that contradicts the ledger is left out, and can be discarded" with scenarios {
  with_vault(() => {
    older = bytes_of("vault/ledger")
    _ = output_of("separate vault V7 2024-03-01")
    _ = output_of("join vault V8 2024-04-12 V7 2024-03-01")
    write_file("june/former_ids.csv", "volunteer,former_id,issued\nV8,V7,2024-03-01\n")
    _ = output_of("backup vault june")
    write_file("vault/ledger", older)

    expect refusal_of("restore vault 3 out")
      .ends_with("which belong to two people. {how_to_correct}")
    expect progress_of(withdraw_ann).last() == "another file may hold their rows: 000003.generation"
    _ = output_of("discard vault 3 --for-good")
    expect output_of("backup vault january").starts_with("Saved generation 4, without 1")
  })
}

test "whatever fails while an older ledger catches up, Ann can still be followed" with scenarios {
  with_vault([demo("january")], () => {
    fall_behind_two_backups()
    _ = simulate(() => run_command(withdraw_ann))
    scenarios.power_loss()
    expect run_command(withdraw_ann).exit_code == 0
    expect not is_ann_on_disk()
  })
}

test "after half a sweep and an older ledger, Ann's withdrawal still covers S41" with scenarios {
  with_vault([demo("january")], () => {
    remove_demo_registries()
    older = bytes_of("vault/ledger")
    for files in [demo("june"), june_with_links(missing_link)] { _ = back_up(files) }
    make_hard_link("vault/000003.generation", "twin")
    expect progress_of(withdraw_ann)[0] == "finished generations: 1, 2"
    remove_tree("twin")
    write_file("vault/ledger", older)

    expect run_command(withdraw_ann).stdout.lines()[1..3]
      == ["Withdrawal 1: FINAL RECEIPT", "  volunteer: V7 issued 2024-03-01, S41 issued 2026-02-15"]
    expect not is_ann_on_disk() and restored(3) == restored(2)
    expect_only_ann_is_gone()
  })
}

test "her link outlasts a later sweep, and a trip to a mirror and back" with scenarios {
  with_vault([demo("january")], () => {
    remove_demo_registries()
    older = bytes_of("vault/ledger")
    _ = back_up(demo("june"))
    for command in ["{withdraw_ann} --no-sweep", "mirror vault a", "withdraw vault V8 2024-04-12"] {
      _ = output_of(command)
    }

    write_file("vault/000002.generation", "rot")
    _ = output_of("sweep vault")
    write_file("vault/ledger", older)

    // The mirror is updated again once both lost withdrawals have been given.
    _ = run_command("withdraw vault V8 2024-04-12")
    expect output_of("withdraw vault S41 2026-02-15").contains("FINAL RECEIPT")
    _ = back_up(june_with_links(missing_link))
    expect not is_ann_on_disk()
  })
}

test "a link that was corrected doesn't come back with an older ledger" with scenarios {
  with_vault([demo("january")], () => {
    older = bytes_of("vault/ledger")
    _ = back_up(june_with_links(wrong_link))
    (ann, cleo) = ("V7 2024-03-01", "V7 2026-05-20")
    (leaver, bystander) = each((ann, cleo), (cleo, ann))
    for command in ["separate vault {cleo}", "withdraw vault {leaver}"] { _ = output_of(command) }
    swept = (restored(1), restored(2))
    write_file("vault/ledger", older)

    expect run_command("withdraw vault {leaver}").exit_code == 0
    expect (restored(1), restored(2)) == swept
    expect output_of("withdraw vault {bystander}").starts_with("Withdrawal 2 ")
  })
}
