// Tests that notices and new identifiers reach the mirrors, and what waits until they have.
import sim
import server/scenarios { run_command, write_file }
import ../machine {
  ann_is_acknowledged, awaited_by, back_up, bytes_of, files_in, listing, make_folder, mirror_lines,
  move_folder, output_of, restored, set_mode, shows_ann, with_vault, withdraw_ann, withdraw_ben,
}
import ../samples { demo, june_with_links, missing_link }

test "a withdrawal is acknowledged once every mirror has saved it, now or earlier" with scenarios {
  with_vault(mirrors: ["a", "b", "c"], () => {
    for folder in ["a", "c"] { move_folder(folder, "{folder}-away") }
    make_folder("a")
    expect awaited_by(withdraw_ann) == "mirrors 1, 3"
    expect files_in("a/").is_empty()
    for folder in ["vault", "b"] { expect not shows_ann(restored(2, from: folder)) }

    // The disks take turns, and are never all there at once.
    move_folder("b", "b-away")
    move_folder("a-away", "a")
    expect awaited_by(withdraw_ann) == "mirror 3"

    move_folder("c-away", "c")
    _ = output_of("mirror vault c")
    move_folder("c", "c-away")
    expect output_of("{withdraw_ann} --no-sweep") == ann_is_acknowledged
    expect awaited_by(withdraw_ben) == "mirrors 2, 3"
  })
}

test "a notice brings a mirror no generations, and rewrites none" with scenarios {
  with_vault(mirrors: ["a"], () => {
    (earlier, january) = (output_of("list a"), bytes_of("a/000001.generation"))
    _ = output_of("backup vault june")
    expect output_of("{withdraw_ann} --no-sweep") == ann_is_acknowledged
    expect output_of("list a") == earlier and bytes_of("a/000001.generation") == january
  })
}

// Ann has two identifiers that aren't linked, and mirror 1 has only heard that V7 has withdrawn.
fn withdraw_and_join_while_away() {
  for command in ["mirror vault a", withdraw_ann] { _ = output_of(command) }
  move_folder("a", "away")
  expect awaited_by("withdraw vault S41 2026-02-15") == "mirror 1"
  _ = output_of("join vault S41 2026-02-15 V7 2024-03-01")
}

test "after a join, a mirror has to have both notices" with scenarios {
  with_vault([demo("january"), june_with_links(missing_link)], () => {
    withdraw_and_join_while_away()
    expect shows_ann(restored(2, from: "away"))
    expect awaited_by(withdraw_ann) == "mirror 1"

    move_folder("away", "a")
    expect output_of("{withdraw_ann} --no-sweep") == ann_is_acknowledged
    expect not shows_ann(restored(2, from: "a"))
  })
}

test "after a join, a mirror has to be finished for both notices" with scenarios {
  with_vault([demo("january"), june_with_links(missing_link)], () => {
    withdraw_and_join_while_away()
    expect mirror_lines("sweep vault", is_final: false).all(line => line.starts_with("1: not "))
    move_folder("away", "a")
    expect mirror_lines("sweep vault", is_final: true) == ["1: finished", "1: finished"]
  })
}

test "after an older ledger, a notice isn't taken for the one that had its number" with scenarios {
  with_vault(mirrors: ["a"], () => {
    older = bytes_of("vault/ledger")
    _ = output_of("{withdraw_ann} --no-sweep")
    write_file("vault/ledger", older)
    scenarios.wait(1s)

    earlier = files_in("a/")
    expect awaited_by(withdraw_ben) == "mirror 1"
    expect run_command("{withdraw_ben} --no-sweep").stderr.contains("promote /here/a")
    expect files_in("a/") == earlier

    // The lost withdrawal is given again.
    expect output_of("{withdraw_ann} --no-sweep").starts_with("Withdrawal 2 is acknowledged")
    expect restored(2, from: "a").answers.lines()[1..] == ["V7,A,red,2026-05-21"]
  })
}

test "a mirror that has lost a notice isn't trusted to have saved it earlier" with scenarios {
  with_vault(mirrors: ["a"], () => {
    older = bytes_of("a/ledger")
    _ = output_of("{withdraw_ann} --no-sweep")
    write_file("a/ledger", older)
    set_mode("a", 0o500)
    expect awaited_by(withdraw_ann) == "mirror 1"
  })
}

test "whatever fails, an acknowledged notice outlasts a power cut and the vault" with scenarios {
  with_vault(mirrors: ["a", "b"], () => {
    var printed = simulate(() => run_command("{withdraw_ann} --no-sweep")).stdout
    if each(false, true) {
      move_folder("b", "away")
      printed += run_command("{withdraw_ann} --no-sweep").stdout
      move_folder("away", "b")
    }

    scenarios.power_loss()
    if printed.contains(ann_is_acknowledged) {
      for folder in ["vault", "a", "b"] { expect not shows_ann(restored(2, from: folder)) }
    }
  })
}

test "a restore from a mirror writes nothing of Ann's after she's acknowledged" with scenarios {
  with_vault(mirrors: ["a"], () => {
    operation = each(1..=200)
    (restore_result, writes_at_acknowledgement) = sim.pause_at_file_operation(
      operation,
      1s,
      () => run_command("restore a 2 out"),
      _ => {
        expect output_of("{withdraw_ann} --no-sweep") == ann_is_acknowledged
        scenarios.count_writes_containing("teal")
      },
    )

    expect restore_result.exit_code == 0
    if writes_at_acknowledgement is some(writes) {
      expect operation < 200  // So no operation was left out.
      expect scenarios.count_writes_containing("teal") == writes
    }
  })
}

test "after a promotion, a backup leaves out Ann under her new identifier" with scenarios {
  with_vault([demo("january")], mirrors: ["red"], commands: [withdraw_ann], () => {
    expect output_of("backup vault june") == "Saved generation 2, without 1 withdrawn volunteer.\n"
    expect listing("red") == ["Generation 1"]
    _ = output_of("promote red")
    expect back_up(june_with_links(missing_link), to: "red")
      == "Saved generation 3, without 1 withdrawn volunteer.\n"
    expect not shows_ann(restored(3, from: "red"))
  })
}

const red_is_untold = "keeper: mirror 1 hasn't been told a withdrawn volunteer's new identifier\n"

test "a mirror that misses her new identifier holds her up until it's told" with scenarios {
  with_vault([demo("january")], mirrors: ["red", "blue"], commands: [withdraw_ann], () => {
    move_folder("red", "away")
    expect run_command("backup vault june") == scenarios.CommandResult {
      stdout: "Saved generation 2, without 1 withdrawn volunteer.\n",
      stderr: red_is_untold,
    }

    expect awaited_by(withdraw_ann) == "mirror 1"
    expect mirror_lines("receipt vault", is_final: false)
      == ["1: not finished: it's away, and isn't at /here/red", "2: finished"]

    // A backup with no such news leaves the mirrors alone.
    move_folder("away", "red")
    earlier = (files_in("red/"), files_in("blue/"))
    _ = output_of("backup vault june")
    expect (files_in("red/"), files_in("blue/")) == earlier
    expect mirror_lines("receipt vault", is_final: false)[0]
      == "1: not finished: it hasn't been told all their identifiers"

    expect output_of("{withdraw_ann} --no-sweep") == ann_is_acknowledged
    move_folder("red", "away")
    expect mirror_lines("receipt vault", is_final: true)[0].starts_with("1: finished when last")
  })
}

test "a backup succeeds, and names a mirror that's there but can't be told" with scenarios {
  with_vault([demo("january")], mirrors: ["red"], commands: [withdraw_ann], () => {
    if each(false, true) { write_file("red/ledger", "rot") } else { set_mode("red", 0o500) }
    result = run_command("backup vault june")
    expect result.exit_code == 0 and result.stderr.ends_with(red_is_untold)
    expect awaited_by(withdraw_ann) == "mirror 1"
  })
}

test "whatever fails in her backup, a mirror is told by the time that one succeeds" with scenarios {
  with_vault([demo("january")], mirrors: ["red"], commands: [withdraw_ann], () => {
    var result = simulate(() => run_command("backup vault june"))
    if each(false, true) { scenarios.power_loss() }
    if result.exit_code != 0 { result = run_command("backup vault june") }
    expect result.exit_code == 0
    if result.stderr.contains(red_is_untold) { _ = output_of("{withdraw_ann} --no-sweep") }

    scenarios.power_loss()
    _ = output_of("promote red")

    // Generation 2 showed the identifier. If a repeat made a third, that may have had no news.
    printed = back_up(june_with_links(missing_link), to: "red")
    expect printed.ends_with(", without 1 withdrawn volunteer.\n")
    expect not printed.starts_with("Saved generation 2,")
  })
}

test "an identifier that a promoted mirror learns has to reach the others" with scenarios {
  with_vault([demo("january")], mirrors: ["red", "blue"], commands: [withdraw_ann], () => {
    // Only blue gets the backup in which S41 passes for a newcomer.
    move_folder("red", "away")
    _ = back_up(june_with_links(missing_link))
    _ = output_of("mirror vault blue")
    move_folder("away", "red")
    if each(false, true) { move_folder("blue", "away") }
    _ = output_of("promote red")

    expect run_command("backup red june").stderr.count("hasn't been told") == 2
    expect awaited_by("withdraw red S41 2026-02-15") == "mirrors 2, 3"
    expect mirror_lines("receipt red", is_final: false)[0].starts_with("2: not finished")
  })
}
