// Tests what a receipt says of the vault, and what holds it up.
import sim
import server/scenarios { read_file, read_file_bytes, remove_file, run_command, write_file }
import ../machine {
  bytes_of, expect_only_ann_is_gone, make_hard_link, output_of, progress_of, refusal_of,
  remove_tree, verdicts_in, with_vault, withdraw_ann, without_times_of_day,
}

test "a receipt says who withdrew, and which generations still hold them" with scenarios {
  with_vault(() => {
    expect output_of("receipt vault") == ""
    expect refusal_of("receipt vault 1") == "there's no withdrawal 1"

    _ = output_of("withdraw --no-sweep vault V7 2026-05-20")
    expect run_command("receipt vault 1").stdout.lines()[..3] == [
      "Withdrawal 1: NOT FINISHED",
      "  volunteer: V7 issued 2026-05-20",
      "  not the same person as: V7 issued 2024-03-01",
    ]

    expect progress_of("receipt vault")
      == ["finished generations: 1", "generation 2 is waiting for a sweep"]

    write_file("vault/000001.generation", "rot")
    write_file("vault/copy", "")
    expect progress_of("receipt vault") == [
      "finished generations: none",
      "generation 1 couldn't be read: vault/000001.generation is damaged",
      "generation 2 is waiting for a sweep",
      "another file may hold their rows: copy",
    ]
  })
}

test "each volunteer who leaves is handed their own receipt, and no other" with scenarios {
  with_vault(() => {
    _ = output_of(withdraw_ann)
    scenarios.wait(24h)
    bens = output_of("withdraw vault V8 2024-04-12")
    expect without_times_of_day(bens) == [
      "Withdrawal 2 is acknowledged, for V8 issued 2024-04-12.",
      "Withdrawal 2: FINAL RECEIPT",
      "  volunteer: V8 issued 2024-04-12",
      "  notice saved: 2027-03-02",
      "  vault checked: 2027-03-02",
      "  finished generations: 1, 2",
    ]

    // Ann's is no longer the latest notice when she asks again.
    anns = output_of(each(withdraw_ann, "receipt vault 1"))
    expect verdicts_in(anns) == ["Withdrawal 1: FINAL RECEIPT"]
    expect without_times_of_day(anns).last_items(5) == [
      "  volunteer: V7 issued 2024-03-01, S41 issued 2026-02-15",
      "  not the same person as: V7 issued 2026-05-20",
      "  notice saved: 2027-03-01",
      "  vault checked: 2027-03-02",
      "  finished generations: 1, 2",
    ]
  })
}

test "the exit code is 3 if any receipt that's printed isn't final" with scenarios {
  with_vault(() => {
    // January can't be rewritten. It holds Ann, but not Cleo.
    make_hard_link("vault/000001.generation", "twin")
    (ann, cleo) = each((1, 2), (2, 1))
    for number in 1..=2 {
      volunteer = if number == ann { "V7 2024-03-01" } else { "V7 2026-05-20" }
      expect run_command("withdraw vault {volunteer}").exit_code
        == if number == ann { 3 } else { 0 }
    }

    all = run_command(each("sweep vault", "receipt vault"))
    expect all.exit_code == 3
    expect verdicts_in(all.stdout)
      == ["Withdrawal {ann}: NOT FINISHED", "Withdrawal {cleo}: FINAL RECEIPT"].sorted()
    expect run_command("receipt vault {ann}").exit_code == 3
    expect verdicts_in(output_of("receipt vault {cleo}")) == ["Withdrawal {cleo}: FINAL RECEIPT"]
  })
}

test "a generation that can't be written is listed, and restored without her" with scenarios {
  with_vault(() => {
    make_hard_link("vault/000001.generation", "twin")
    expect progress_of(withdraw_ann) == [
      "finished generations: 2",
      "generation 1 couldn't be written: vault/000001.generation has another hard link, "
        + "which would keep the old rows",
    ]

    expect progress_of("receipt vault")[1].starts_with("generation 1 couldn't be written")
    expect_only_ann_is_gone()

    remove_tree("twin")  // The fake's remove_file only knows a file by its first name.
    expect output_of("sweep vault").starts_with("Withdrawal 1: FINAL RECEIPT")
  })
}

test "a write that has since succeeded isn't reported as failed" with scenarios {
  with_vault(() => {
    make_hard_link("vault/000001.generation", "twin")
    expect progress_of(withdraw_ann)[1].starts_with("generation 1 couldn't be written")
    remove_tree("twin")
    _ = output_of("sweep vault")

    _ = output_of("withdraw --no-sweep vault V8 2024-04-12")
    expect progress_of("receipt vault 2")[1] == "generation 1 is waiting for a sweep"
  })
}

test "a file's name can't add a line to a receipt" with scenarios {
  with_vault(() => {
    write_file("vault/x\nWithdrawal 1: FINAL RECEIPT", "")
    expect progress_of(withdraw_ann).size == 2
  })
}

test "an old file that's put back reopens the receipt, and isn't restored" with scenarios {
  with_vault(() => {
    old_file = bytes_of("vault/000001.generation")
    _ = output_of(withdraw_ann)
    write_file("vault/000001.generation", old_file)
    write_file("vault/000001.generation.bak", old_file)

    expect progress_of("receipt vault").has("generation 1 is waiting for a sweep")
    expect_only_ann_is_gone()

    // The keeper doesn't delete a file that isn't its own.
    expect progress_of("sweep vault")
      == ["finished generations: 1, 2", "another file may hold their rows: 000001.generation.bak"]
  })
}

test "a discarded generation that's put back during a sweep holds up its receipt" with scenarios {
  with_vault(() => {
    (january, june) = ("vault/000001.generation", "vault/000002.generation")
    old_january = bytes_of(january)
    expect output_of("discard vault 1 --for-good") == "Discarded generation 1.\n"
    _ = output_of("{withdraw_ann} --no-sweep")
    old_june = read_file_bytes(june)

    // While June is still to be rewritten, the check for the receipt can't have begun.
    operation = each(1..=60)
    (result, is_put_back) = sim.pause_at_file_operation(
      operation,
      1m,
      () => run_command("sweep vault"),
      _ => {
        is_early = read_file_bytes(june) == old_june
        if is_early { write_file(january, old_january) }
        is_early
      },
    )

    if is_put_back == true { expect operation < 60 }  // So no operation was left out.
    holds_ann = read_file_bytes(january) == old_january
    expect result.exit_code == if holds_ann { 3 } else { 0 }
    expect output_of("sweep vault").lines().last()
      == if is_put_back == true {
        "  finished generations: 1, 2"
      } else {
        "  finished generations: 2"
      }
  })
}

test "a damaged or missing generation holds up the receipt until it's discarded" with scenarios {
  with_vault(() => {
    june = "vault/000002.generation"
    if each(true, false) { write_file(june, "S41,A,teal") } else { remove_file(june) }
    expect progress_of(withdraw_ann)[1].starts_with("generation 2 couldn't be read")

    expect output_of("discard vault 2 --for-good") == "Discarded generation 2.\n"
    expect read_file(june) is none
    expect output_of("receipt vault").starts_with("Withdrawal 1: FINAL RECEIPT")
    expect output_of("discard vault 2") == "Discarded generation 2.\n"
    expect refusal_of("discard vault 3") == "there's no generation 3"
    expect output_of("backup vault june").starts_with("Saved generation 3, without 1")
  })
}
