// These tests run the real main on a simulated machine.
import sim
import tasks
import server/scenarios { read_file, read_file_bytes, remove_file, run_command, write_file }
import ./machine {
  bytes_of, expect_only_ann_is_gone, is_ann_on_disk, is_listed, make_hard_link, make_symlink,
  output_of, progress_of, refusal_of, remove_demo_registries, remove_tree, restored, shows_ann,
  verdicts_in, with_machine, with_vault, withdraw_ann, without_times_of_day, write_registry,
}
import ./samples { demo, june_with_ann_as_t2 }

test "a notice under any of her identifiers keeps Ann out of every restore" with scenarios {
  with_vault(() => {
    (id, issued) = each(("V7", "2024-03-01"), ("S41", "2026-02-15"))
    expect output_of("withdraw --no-sweep vault {id} {issued}")
      == "Withdrawal 1 is acknowledged, for {id} issued {issued}.\n"
    expect_only_ann_is_gone()

    // Asking again finds the same notice.
    expect output_of("withdraw --no-sweep vault S41 2026-02-15").starts_with("Withdrawal 1 ")
  })
}

test "withdrawing Cleo leaves Ann, who had her identifier before" with scenarios {
  with_vault(() => {
    _ = output_of("withdraw --no-sweep vault V7 2026-05-20")
    expect restored(1) == demo("january")
    expect restored(2).answers == demo("june").answers.replace("V7,A,red,2026-05-21\n", "")
  })
}

test "the keeper doesn't guess whom an identifier means" with scenarios {
  with_vault(() => {
    expect refusal_of("withdraw vault V7 2026-12-01")
      == "no backup has had V7 issued 2026-12-01 (only V7 issued 2024-03-01, V7 issued 2026-05-20)"
        + ". If it's new, make a backup first"
    expect refusal_of("withdraw vault V7 March").starts_with("issued has to be like")
    expect restored(2) == demo("june")
  })
}

test "a later backup never writes Ann, even under yet another identifier" with scenarios {
  with_vault(() => {
    _ = output_of("withdraw --no-sweep vault V7 2024-03-01")
    write_registry("live", june_with_ann_as_t2())

    writes_before = scenarios.count_writes_containing("teal")
    expect output_of("backup vault live") == "Saved generation 3, without 1 withdrawn volunteer.\n"
    expect not shows_ann(restored(3)) and restored(3) == restored(2)
    expect scenarios.count_writes_containing("teal") == writes_before
  })
}

test "a receipt says who withdrew, and which generations still hold them" with scenarios {
  with_vault(() => {
    expect output_of("receipt vault") == ""
    expect refusal_of("receipt vault 1") == "there's no withdrawal 1"

    _ = output_of("withdraw --no-sweep vault V7 2026-05-20")
    expect run_command("receipt vault 1").stdout.lines()[..3] == [
      "Withdrawal 1: NOT FINISHED",
      "  volunteer: V7 issued 2026-05-20",
      "  not the same person as: V7 issued 2024-03-01",
    ]

    expect progress_of("receipt vault")
      == ["finished generations: 1", "generation 2 is waiting for a sweep"]

    write_file("vault/000001.generation", "rot")
    write_file("vault/copy", "")
    expect progress_of("receipt vault") == [
      "finished generations: none",
      "generation 1 couldn't be read: vault/000001.generation is damaged",
      "generation 2 is waiting for a sweep",
      "another file may hold their rows: copy",
    ]
  })
}

test "a withdrawal rewrites every generation, and ends with a final receipt" with scenarios {
  with_vault(() => {
    remove_demo_registries()
    earlier = output_of("list vault")
    expect is_ann_on_disk()

    scenarios.wait(1h)
    lines = output_of(withdraw_ann).lines().map(line => "{line}")
    expect lines[1] == "Withdrawal 1: FINAL RECEIPT"
    expect lines[2] == "  volunteer: V7 issued 2024-03-01, S41 issued 2026-02-15"
    expect lines.last() == "  finished generations: 1, 2"

    expect not is_ann_on_disk()
    expect_only_ann_is_gone()
    expect output_of("list vault") == earlier
  })
}

test "each volunteer who leaves is handed their own receipt, and no other" with scenarios {
  with_vault(() => {
    _ = output_of(withdraw_ann)
    scenarios.wait(24h)
    bens = output_of("withdraw vault V8 2024-04-12")
    expect without_times_of_day(bens) == [
      "Withdrawal 2 is acknowledged, for V8 issued 2024-04-12.",
      "Withdrawal 2: FINAL RECEIPT",
      "  volunteer: V8 issued 2024-04-12",
      "  notice saved: 2027-03-02",
      "  vault checked: 2027-03-02",
      "  finished generations: 1, 2",
    ]

    // Ann's is no longer the latest notice when she asks again.
    anns = output_of(each(withdraw_ann, "receipt vault 1"))
    expect verdicts_in(anns) == ["Withdrawal 1: FINAL RECEIPT"]
    expect without_times_of_day(anns).last_items(5) == [
      "  volunteer: V7 issued 2024-03-01, S41 issued 2026-02-15",
      "  not the same person as: V7 issued 2026-05-20",
      "  notice saved: 2027-03-01",
      "  vault checked: 2027-03-02",
      "  finished generations: 1, 2",
    ]
  })
}

test "the exit code is 3 if any receipt that's printed isn't final" with scenarios {
  with_vault(() => {
    // January can't be rewritten. It holds Ann, but not Cleo.
    make_hard_link("vault/000001.generation", "twin")
    (ann, cleo) = each((1, 2), (2, 1))
    for number in 1..=2 {
      volunteer = if number == ann { "V7 2024-03-01" } else { "V7 2026-05-20" }
      expect run_command("withdraw vault {volunteer}").exit_code
        == if number == ann { 3 } else { 0 }
    }

    all = run_command(each("sweep vault", "receipt vault"))
    expect all.exit_code == 3
    expect verdicts_in(all.stdout)
      == ["Withdrawal {ann}: NOT FINISHED", "Withdrawal {cleo}: FINAL RECEIPT"].sorted()
    expect run_command("receipt vault {ann}").exit_code == 3
    expect verdicts_in(output_of("receipt vault {cleo}")) == ["Withdrawal {cleo}: FINAL RECEIPT"]
  })
}

test "a generation that can't be written is listed, and restored without her" with scenarios {
  with_vault(() => {
    make_hard_link("vault/000001.generation", "twin")
    expect progress_of(withdraw_ann) == [
      "finished generations: 2",
      "generation 1 couldn't be written: vault/000001.generation has another hard link, "
        + "which would keep the old rows",
    ]

    expect progress_of("receipt vault")[1].starts_with("generation 1 couldn't be written")
    expect_only_ann_is_gone()

    remove_tree("twin")  // The fake's remove_file only knows a file by its first name.
    expect output_of("sweep vault").starts_with("Withdrawal 1: FINAL RECEIPT")
  })
}

test "a sweep writes only the generations that still hold somebody" with scenarios {
  with_vault(() => {
    // January is the only generation with a row that begins like this.
    writes_before = scenarios.count_writes_containing("V7,A,teal")
    _ = output_of("withdraw vault V7 2026-05-20")
    expect scenarios.count_writes_containing("V7,A,teal") == writes_before
  })
}

test "a write that has since succeeded isn't reported as failed" with scenarios {
  with_vault(() => {
    make_hard_link("vault/000001.generation", "twin")
    expect progress_of(withdraw_ann)[1].starts_with("generation 1 couldn't be written")
    remove_tree("twin")
    _ = output_of("sweep vault")

    _ = output_of("withdraw --no-sweep vault V8 2024-04-12")
    expect progress_of("receipt vault 2")[1] == "generation 1 is waiting for a sweep"
  })
}

test "a file's name can't add a line to a receipt" with scenarios {
  with_vault(() => {
    write_file("vault/x\nWithdrawal 1: FINAL RECEIPT", "")
    expect progress_of(withdraw_ann).size == 2
  })
}

test "a sweep keeps a file that only looks like one of the keeper's" with scenarios {
  with_vault(() => {
    name = ".notes.0123456789abcdef.saving~"
    write_file("vault/{name}", "my notes")
    _ = run_command(withdraw_ann)
    expect read_file("vault/{name}") == "my notes"
    expect progress_of("sweep vault")
      == ["finished generations: 1, 2", "another file may hold their rows: {name}"]
  })
}

// Draws a file name from the parts of a temporary file's, and says whether a save could leave it.
fn each_look_alike() -> (Text, Bool) {
  (target, is_own_target) = each(
    ("ledger", true),
    ("000001.generation", true),
    ("1234567.generation", true),
    ("", false),
    ("notes", false),
    ("ledger.old", false),
    ("my.ledger", false),
    ("1.generation", false),
    ("000000.generation", false),
    ("ledger.0123456789abcdef.saving~", false),
  )

  (pattern, is_own_pattern) = each(
    (".*.0123456789abcdef.saving~", true),
    ("*.0123456789abcdef.saving~", false),
    ("..*.0123456789abcdef.saving~", false),
    (".*.0123456789abcdef.saving", false),
    (".*.0123456789abcdef", false),
    (".*.0123456789abcde.saving~", false),
    (".*.0123456789ABCDEF.saving~", false),
    (".*.copy-from-friday.saving~", false),
    (".*.saving~", false),
    (".partial-tree-of-*", false),
  )

  (pattern.replace("*", target), is_own_target and is_own_pattern)
}

test "only a ledger's or a generation's temporary file is taken for the keeper's" with scenarios {
  with_vault(() => {
    (name, is_own) = each_look_alike()
    write_file("vault/{name}", "rows")
    expect run_command(withdraw_ann).exit_code == if is_own { 0 } else { 3 }
    expect (read_file("vault/{name}") is none) == is_own

    write_file("new/{name}", "rows")
    expect run_command("init new").exit_code == if is_own { 0 } else { 1 }
  })
}

test "a link with a temporary file's name stays, since its rows are elsewhere" with scenarios {
  with_vault(() => {
    make_symlink("../june/answers.csv", "vault/.ledger.0123456789abcdef.saving~")
    expect progress_of(withdraw_ann).last()
      == "another file may hold their rows: .ledger.0123456789abcdef.saving~"
  })
}

test "a discard for good makes room on a full disk, and can be finished afterward" with scenarios {
  with_vault(() => {
    scenarios.set_disk_fault(:full)
    expect run_command("discard vault 1 --for-good").exit_code == 1
    expect read_file_bytes("vault/000001.generation") is none

    scenarios.set_disk_fault(:ok)
    _ = output_of("discard vault 1 --for-good")
    expect not is_listed(1) and restored(2) == demo("june")
  })
}

test "a sweep on a full disk still says what it couldn't write" with scenarios {
  with_vault(() => {
    _ = output_of("{withdraw_ann} --no-sweep")
    scenarios.set_disk_fault(:full)
    expect progress_of("sweep vault").count(line => line.contains("couldn't be written")) == 2

    scenarios.set_disk_fault(:ok)
    expect_only_ann_is_gone()
    expect output_of("sweep vault").starts_with("Withdrawal 1: FINAL RECEIPT")
  })
}

test "an old file that's put back reopens the receipt, and isn't restored" with scenarios {
  with_vault(() => {
    old_file = bytes_of("vault/000001.generation")
    _ = output_of(withdraw_ann)
    write_file("vault/000001.generation", old_file)
    write_file("vault/000001.generation.bak", old_file)

    expect progress_of("receipt vault").has("generation 1 is waiting for a sweep")
    expect_only_ann_is_gone()

    // The keeper doesn't delete a file that isn't its own.
    expect progress_of("sweep vault")
      == ["finished generations: 1, 2", "another file may hold their rows: 000001.generation.bak"]
  })
}

test "a discarded generation that's put back during a sweep holds up its receipt" with scenarios {
  with_vault(() => {
    (january, june) = ("vault/000001.generation", "vault/000002.generation")
    old_january = bytes_of(january)
    expect output_of("discard vault 1 --for-good") == "Discarded generation 1.\n"
    _ = output_of("{withdraw_ann} --no-sweep")
    old_june = read_file_bytes(june)

    // While June is still to be rewritten, the check for the receipt can't have begun.
    operation = each(1..=60)
    (result, is_put_back) = sim.pause_at_file_operation(
      operation,
      1m,
      () => run_command("sweep vault"),
      _ => {
        is_early = read_file_bytes(june) == old_june
        if is_early { write_file(january, old_january) }
        is_early
      },
    )

    if is_put_back == true { expect operation < 60 }  // So no operation was left out.
    holds_ann = read_file_bytes(january) == old_january
    expect result.exit_code == if holds_ann { 3 } else { 0 }
    expect output_of("sweep vault").lines().last()
      == if is_put_back == true {
        "  finished generations: 1, 2"
      } else {
        "  finished generations: 2"
      }
  })
}

test "a damaged or missing generation holds up the receipt until it's discarded" with scenarios {
  with_vault(() => {
    june = "vault/000002.generation"
    if each(true, false) { write_file(june, "S41,A,teal") } else { remove_file(june) }
    expect progress_of(withdraw_ann)[1].starts_with("generation 2 couldn't be read")

    expect output_of("discard vault 2 --for-good") == "Discarded generation 2.\n"
    expect read_file(june) is none
    expect output_of("receipt vault").starts_with("Withdrawal 1: FINAL RECEIPT")
    expect output_of("discard vault 2") == "Discarded generation 2.\n"
    expect refusal_of("discard vault 3") == "there's no generation 3"
    expect output_of("backup vault june").starts_with("Saved generation 3, without 1")
  })
}

test "whatever fails in a withdrawal, what it printed holds, and a rerun finishes" with scenarios {
  with_vault(() => {
    remove_demo_registries()
    printed = simulate(() => run_command(withdraw_ann)).stdout

    is_final = (printed + run_command("receipt vault").stdout).contains("FINAL RECEIPT")
    if is_final { expect not is_ann_on_disk() }

    scenarios.power_loss()
    if is_final or printed.contains("acknowledged") { expect_only_ann_is_gone() }

    expect output_of(withdraw_ann).contains("Withdrawal 1: FINAL RECEIPT")
    expect not is_ann_on_disk()
    expect_only_ann_is_gone()
  })
}

test "a notice that's acknowledged at the second try survives a power cut" with scenarios {
  with_vault(() => {
    _ = simulate(() => run_command("{withdraw_ann} --no-sweep"))
    _ = output_of("{withdraw_ann} --no-sweep")
    scenarios.power_loss()
    expect_only_ann_is_gone()
  })
}

test "nothing that an interrupted command left holds Ann after her final receipt" with scenarios {
  with_vault(() => {
    command = each("backup vault june", "withdraw vault V8 2024-04-12", "discard vault 1")
    _ = simulate(() => run_command(command))
    if command.starts_with("discard") { _ = run_command(command) }

    remove_demo_registries()
    expect output_of(withdraw_ann).contains("FINAL RECEIPT")
    expect not is_ann_on_disk()
  })
}

test "a restore that's under way writes nothing of Ann's after she's acknowledged" with scenarios {
  with_vault(() => {
    operation = each(1..=100)
    (restore_result, writes_at_acknowledgement) = sim.pause_at_file_operation(
      operation,
      1s,
      () => run_command("restore vault 2 out"),
      _ => {
        _ = output_of("{withdraw_ann} --no-sweep")
        scenarios.count_writes_containing("teal")
      },
    )

    expect restore_result.exit_code == 0
    if writes_at_acknowledgement is some(writes) {
      expect operation < 100  // So no operation was left out.
      expect scenarios.count_writes_containing("teal") == writes
    }
  })
}

test "commands at the same time lose no notice and no generation" with scenarios {
  with_vault(() => {
    commands: List<Text> = [
      withdraw_ann,
      "backup vault june",
      "withdraw vault V8 2024-04-12",
      "backup vault june",
    ]
    results = simulate(only: [:slow], () => tasks.map(commands, command => run_command(command)))
    expect results.all(result => result.exit_code == 0)

    expect output_of("receipt vault").count("FINAL RECEIPT") == 2
    for number in 2..=4 {
      expect restored(number).answers.lines()[1..] == ["V7,A,red,2026-05-21"]
    }
  })
}

test "a slow init can't wipe the notices of a vault that was made meanwhile" with scenarios {
  with_machine(() => {
    write_registry("june", demo("june"))
    operation = each(1..=30)
    (slow, quick) = sim.pause_at_file_operation(
      operation,
      1m,
      () => run_command("init vault"),
      _ => {
        result = run_command("init vault")
        _ = output_of("backup vault june")
        _ = output_of("{withdraw_ann} --no-sweep")
        result
      },
    )

    other = quick else return
    expect operation < 30  // So no operation was left out.
    expect [slow.exit_code, other.exit_code].sorted() == [0, 1]
    expect not shows_ann(restored(1))
  })
}
