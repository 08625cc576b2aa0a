// Tests `withdraw` and `sweep`, in a vault with no mirrors.
import sim
import server/scenarios { run_command }
import ../machine {
  expect_only_ann_is_gone, is_ann_on_disk, output_of, progress_of, refusal_of,
  remove_demo_registries, restored, shows_ann, with_vault, withdraw_ann, write_registry,
}
import ../samples { demo, june_with_ann_as_t2 }

test "a notice under any of her identifiers keeps Ann out of every restore" with scenarios {
  with_vault(() => {
    (id, issued) = each(("V7", "2024-03-01"), ("S41", "2026-02-15"))
    expect output_of("withdraw --no-sweep vault {id} {issued}")
      == "Withdrawal 1 is acknowledged, for {id} issued {issued}.\n"
    expect_only_ann_is_gone()

    // Asking again finds the same notice.
    expect output_of("withdraw --no-sweep vault S41 2026-02-15").starts_with("Withdrawal 1 ")
  })
}

test "withdrawing Cleo leaves Ann, who had her identifier before" with scenarios {
  with_vault(() => {
    _ = output_of("withdraw --no-sweep vault V7 2026-05-20")
    expect restored(1) == demo("january")
    expect restored(2).answers == demo("june").answers.replace("V7,A,red,2026-05-21\n", "")
  })
}

test "the keeper doesn't guess whom an identifier means" with scenarios {
  with_vault(() => {
    expect refusal_of("withdraw vault V7 2026-12-01")
      == "no backup has had V7 issued 2026-12-01 (only V7 issued 2024-03-01, V7 issued 2026-05-20)"
        + ". If it's new, make a backup first"
    expect refusal_of("withdraw vault V7 March").starts_with("issued has to be like")
    expect restored(2) == demo("june")
  })
}

test "a later backup never writes Ann, even under yet another identifier" with scenarios {
  with_vault(() => {
    _ = output_of("withdraw --no-sweep vault V7 2024-03-01")
    write_registry("live", june_with_ann_as_t2())

    writes_before = scenarios.count_writes_containing("teal")
    expect output_of("backup vault live") == "Saved generation 3, without 1 withdrawn volunteer.\n"
    expect not shows_ann(restored(3)) and restored(3) == restored(2)
    expect scenarios.count_writes_containing("teal") == writes_before
  })
}

test "a withdrawal rewrites every generation, and ends with a final receipt" with scenarios {
  with_vault(() => {
    remove_demo_registries()
    earlier = output_of("list vault")
    expect is_ann_on_disk()

    scenarios.wait(1h)
    lines = output_of(withdraw_ann).lines().map(line => "{line}")
    expect lines[1] == "Withdrawal 1: FINAL RECEIPT"
    expect lines[2] == "  volunteer: V7 issued 2024-03-01, S41 issued 2026-02-15"
    expect lines.last() == "  finished generations: 1, 2"

    expect not is_ann_on_disk()
    expect_only_ann_is_gone()
    expect output_of("list vault") == earlier
  })
}

test "a sweep writes only the generations that still hold somebody" with scenarios {
  with_vault(() => {
    // January is the only generation with a row that begins like this.
    writes_before = scenarios.count_writes_containing("V7,A,teal")
    _ = output_of("withdraw vault V7 2026-05-20")
    expect scenarios.count_writes_containing("V7,A,teal") == writes_before
  })
}

test "a sweep on a full disk still says what it couldn't write" with scenarios {
  with_vault(() => {
    _ = output_of("{withdraw_ann} --no-sweep")
    scenarios.set_disk_fault(:full)
    expect progress_of("sweep vault").count(line => line.contains("couldn't be written")) == 2

    scenarios.set_disk_fault(:ok)
    expect_only_ann_is_gone()
    expect output_of("sweep vault").starts_with("Withdrawal 1: FINAL RECEIPT")
  })
}

test "whatever fails in a withdrawal, what it printed holds, and a rerun finishes" with scenarios {
  with_vault(() => {
    remove_demo_registries()
    printed = simulate(() => run_command(withdraw_ann)).stdout

    is_final = (printed + run_command("receipt vault").stdout).contains("FINAL RECEIPT")
    if is_final { expect not is_ann_on_disk() }

    scenarios.power_loss()
    if is_final or printed.contains("acknowledged") { expect_only_ann_is_gone() }

    expect output_of(withdraw_ann).contains("Withdrawal 1: FINAL RECEIPT")
    expect not is_ann_on_disk()
    expect_only_ann_is_gone()
  })
}

test "a notice that's acknowledged at the second try survives a power cut" with scenarios {
  with_vault(() => {
    _ = simulate(() => run_command("{withdraw_ann} --no-sweep"))
    _ = output_of("{withdraw_ann} --no-sweep")
    scenarios.power_loss()
    expect_only_ann_is_gone()
  })
}

test "nothing that an interrupted command left holds Ann after her final receipt" with scenarios {
  with_vault(() => {
    command = each("backup vault june", "withdraw vault V8 2024-04-12", "discard vault 1")
    _ = simulate(() => run_command(command))
    if command.starts_with("discard") { _ = run_command(command) }

    remove_demo_registries()
    expect output_of(withdraw_ann).contains("FINAL RECEIPT")
    expect not is_ann_on_disk()
  })
}

test "a restore that's under way writes nothing of Ann's after she's acknowledged" with scenarios {
  with_vault(() => {
    operation = each(1..=100)
    (restore_result, writes_at_acknowledgement) = sim.pause_at_file_operation(
      operation,
      1s,
      () => run_command("restore vault 2 out"),
      _ => {
        _ = output_of("{withdraw_ann} --no-sweep")
        scenarios.count_writes_containing("teal")
      },
    )

    expect restore_result.exit_code == 0
    if writes_at_acknowledgement is some(writes) {
      expect operation < 100  // So no operation was left out.
      expect scenarios.count_writes_containing("teal") == writes
    }
  })
}
