// Tests what a receipt says of the mirrors, and that what's found against one still counts once
// it's away.
import tasks
import server/scenarios { run_command, write_file }
import ../machine {
  ann_is_acknowledged, awaited_by, bytes_of, file_in, files_in, is_ann_on_disk, make_hard_link,
  mirror_lines, move_folder, output_of, refusal_of, remove_demo_registries, remove_tree, restored,
  set_mode, spoil, with_vault, withdraw_ann, withdraw_ben, write_registry,
}
import ../samples { june_with_ann_as_t2 }

test "a withdrawal sweeps and updates the mirrors, and its receipt names each" with scenarios {
  with_vault(mirrors: ["a", "b"], () => {
    _ = output_of("backup vault june")
    remove_demo_registries()
    expect mirror_lines(withdraw_ann, is_final: true) == ["1: finished", "2: finished"]
    expect not is_ann_on_disk()
    for folder in ["a", "b"] { expect restored(3, from: folder) == restored(2) }
  })
}

test "a mirror that's present is reread, and judged as the vault is" with scenarios {
  with_vault(mirrors: ["a"], () => {
    january = bytes_of("a/000001.generation")
    _ = output_of(withdraw_ann)
    write_file("a/000001.generation", january)
    write_file("a/000002.generation", "rot")
    write_file("a/.ledger.0123456789abcdef.saving~", "")

    earlier = files_in("")
    expect mirror_lines("receipt vault", is_final: false) == [
      "1: not finished: generation 1 is waiting for a sweep; "
        + "generation 2 couldn't be read: /here/a/000002.generation is damaged; "
        + "another file may hold their rows: .ledger.0123456789abcdef.saving~",
    ]

    changed = files_in("").filter((path, contents) => earlier.get(path) != contents)
    expect changed.keys() == ["vault/mirrors.roster"] and files_in("").size == earlier.size
    expect mirror_lines("sweep vault", is_final: true) == ["1: finished"]
  })
}

test "a mirror that never held the volunteer still has to have the notice" with scenarios {
  with_vault(mirrors: ["a"], () => {
    for command in ["discard vault 2", "mirror vault a"] { _ = output_of(command) }
    move_folder("a", "away")
    expect mirror_lines("withdraw vault V7 2026-05-20", is_final: false)
      == ["1: not finished: it's away, and isn't at /here/a"]

    move_folder("away", "a")
    expect mirror_lines("receipt vault", is_final: false)
      == ["1: not finished: the notice hasn't reached it"]
  })
}

test "a mirror that's away is finished only for those whom its last update left so" with scenarios {
  with_vault(mirrors: ["a"], () => {
    _ = output_of(withdraw_ann)
    scenarios.wait(24h)
    _ = output_of("{withdraw_ben} --no-sweep")
    move_folder("a", "away")

    _ = output_of("backup vault june")
    expect mirror_lines("sweep vault", is_final: false) == [
      "1: finished when last seen, at 2027-03-01",
      "1: not finished: it's away, and isn't at /here/a",
    ]

    expect output_of("withdraw vault S41 2026-02-15").contains("Withdrawal 1: FINAL RECEIPT")
  })
}

test "an update that leaves a mirror unfinished counts while it's away" with scenarios {
  with_vault(mirrors: ["a"], () => {
    january = bytes_of("a/000001.generation")
    _ = output_of(withdraw_ann)
    if each(false, true) {
      write_file("a/copy", january)
      _ = output_of("mirror vault a")
    } else {
      write_file("a/000001.generation", january)
      make_hard_link("a/000001.generation", "twin")
      expect refusal_of("mirror vault a").contains("generation 1 couldn't be swept")
      expect mirror_lines("receipt vault", is_final: false)[0].contains("1 couldn't be written")
    }

    move_folder("a", "away")
    _ = mirror_lines("receipt vault", is_final: false)
  })
}

test "a ledger from before there was a mirror doesn't forget it" with scenarios {
  with_vault(() => {
    older = bytes_of("vault/ledger")
    _ = output_of("mirror vault a")
    write_file("vault/ledger", older)
    move_folder("a", "away")
    expect mirror_lines(withdraw_ann, is_final: false).size == 1
  })
}

test "one sweep carries a generation from the only mirror that has it to all" with scenarios {
  with_vault(mirrors: ["a", "b"], () => {
    for folder in ["vault", "a"] { spoil("{folder}/000002.generation") }
    expect mirror_lines(withdraw_ann, is_final: true) == ["1: finished", "2: finished"]
    for folder in ["vault", "a"] { expect restored(2, from: folder) == restored(2, from: "b") }
  })
}

test "whatever fails, a final receipt means that no mirror holds Ann" with scenarios {
  with_vault(mirrors: ["a"], () => {
    _ = output_of("backup vault june")
    remove_demo_registries()
    var printed = simulate(() => run_command(withdraw_ann)).stdout
    if each(false, true) { scenarios.power_loss() }

    move_folder("a", "away")
    printed += run_command("receipt vault").stdout
    move_folder("away", "a")
    printed += run_command("receipt vault").stdout
    if printed.contains("FINAL RECEIPT") { expect not is_ann_on_disk() }

    expect mirror_lines(withdraw_ann, is_final: true) == ["1: finished"]
    expect not is_ann_on_disk() and output_of("list a") == output_of("list vault")
  })
}

// Ann gets a final receipt, and the mirror then gets back its old January.
fn put_ann_back_on(mirror: Str) {
  january = bytes_of(file_in(mirror, 1))
  _ = output_of(withdraw_ann)
  write_file(file_in(mirror, 1), january)
}

test "a mirror that a receipt has found holding Ann stays unfinished while it's away"
    with scenarios {
  with_vault(mirrors: ["red"], () => {
    put_ann_back_on("red")
    expect mirror_lines("receipt vault", is_final: false)
      == ["1: not finished: generation 1 is waiting for a sweep"]

    move_folder("red", "away")
    expect mirror_lines("receipt vault", is_final: false)
      == ["1: not finished: it's away, and isn't at /here/red"]
    expect output_of("{withdraw_ann} --no-sweep") == ann_is_acknowledged
  })
}

test "whichever command sees that a mirror has lost the notice, that counts" with scenarios {
  with_vault(mirrors: ["a", "b"], () => {
    older = files_in("b/")
    _ = output_of(withdraw_ann)
    for path, contents in older { write_file(path, contents) }

    // It can't be sent the notice again, since it's read-only or knows more than the vault.
    if each(false, true) { set_mode("b", 0o500) } else { write_file("b/000009.generation", "rot") }

    write_registry("live", june_with_ann_as_t2())
    _ = run_command(
      each(
        "receipt vault",
        "sweep vault",
        "mirror vault a",
        "mirror vault b",
        "backup vault live",
        "{withdraw_ben} --no-sweep",
      )
    )

    set_mode("b", 0o700)
    move_folder("b", "away")
    if each(false, true) {
      expect awaited_by(withdraw_ann) == "mirror 2"
      expect mirror_lines("receipt vault 1", is_final: false)[1].starts_with("2: not finished")
    } else {
      _ = output_of("promote a")
      expect awaited_by("withdraw a V7 2024-03-01") == "mirror 2"
    }
  })
}

test "the other mirrors hear of a finding, in case one is promoted" with scenarios {
  with_vault(mirrors: ["a", "b"], () => {
    put_ann_back_on("b")
    make_hard_link("b/000001.generation", "twin")
    _ = run_command(each("receipt vault", "mirror vault b", "sweep vault"))
    move_folder("b", "away")
    remove_tree("vault")
    for command in ["promote a", "forget a 3"] { _ = output_of(command) }
    expect mirror_lines("receipt a", is_final: false)[0].starts_with("2: not finished")
  })
}

test "a receipt that can't record its finding warns, and one with none needn't write"
    with scenarios {
  with_vault(mirrors: ["a"], () => {
    put_ann_back_on("a")
    if each(false, true) { scenarios.set_disk_fault(:full) } else { set_mode("vault", 0o500) }

    result = run_command("receipt vault")
    expect result.exit_code == 3 and result.stdout.contains("generation 1 is waiting for a sweep")
    expect result.stderr.starts_with("keeper: the progress of mirror 1 wasn't recorded: ")

    write_file("a/000001.generation", bytes_of("vault/000001.generation"))
    expect output_of("receipt vault").contains("FINAL RECEIPT")
  })
}

test "whatever fails, a finding that's reported with no warning lasts" with scenarios {
  with_vault(mirrors: ["a"], () => {
    put_ann_back_on("a")
    var result = simulate(() => run_command("receipt vault"))
    if each(false, true) { result = run_command("receipt vault") }
    scenarios.power_loss()
    move_folder("a", "away")
    if result.stdout.contains("not finished") and not result.stderr.contains("wasn't recorded") {
      expect mirror_lines("receipt vault", is_final: false)[0].starts_with("1: not finished")
    }
  })
}

test "receipts at the same time as other commands lose no finding, and undo no sweep"
    with scenarios {
  with_vault(mirrors: ["a"], () => {
    put_ann_back_on("a")
    (other, is_swept) = each(("mirror vault b", false), ("sweep vault", true))
    commands: List<Text> = ["receipt vault", other, "receipt vault", "restore vault 1 out"]
    results = simulate(only: [:slow], () => tasks.map(commands, command => run_command(command)))
    for result in results {
      expect result.stderr.lines().all(line => line.starts_with("waiting for the lock on vault"))
    }

    move_folder("a", "away")
    expect mirror_lines("receipt vault", is_final: is_swept).size == if is_swept { 1 } else { 2 }
  })
}
