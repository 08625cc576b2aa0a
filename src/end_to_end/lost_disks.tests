// Tests `forget` and `promote`.
import tasks
import server/scenarios { run_command, write_file }
import ../machine {
  ann_is_acknowledged, awaited_by, bytes_of, clean_refusal_of, files_in, is_ann_on_disk,
  make_folder, mirror_lines, move_folder, output_of, remove_tree, restored, shows_ann, spoil,
  with_vault, withdraw_ann,
}
import ../samples { demo }

test "a forgotten mirror holds nothing up, and its path is free but not its number" with scenarios {
  with_vault(mirrors: ["a"], () => {
    move_folder("a", "away")
    expect awaited_by(withdraw_ann) == "mirror 1"
    for _ in 1..=2 { expect output_of("forget vault 1") == "Forgot mirror 1.\n" }
    expect clean_refusal_of("forget vault 2") == "there's no mirror 2"

    forgotten = "1: forgotten, on the operator's word"
    expect mirror_lines(withdraw_ann, is_final: true) == [forgotten]

    move_folder("away", "a")
    expect clean_refusal_of("mirror vault a") == "a isn't empty, and isn't a mirror of this vault"
    remove_tree("a")
    expect output_of("mirror vault a") == "Mirror 2 is up to date, with 2 generations.\n"
    expect mirror_lines("receipt vault", is_final: true) == [forgotten, "2: finished"]
  })
}

test "a mirror isn't forgotten while it's at its path, however damaged" with scenarios {
  with_vault(mirrors: ["a"], () => {
    for name in ["ledger", "mirrors.roster"] {
      if each(false, true) { spoil("a/{name}") }
    }

    expect clean_refusal_of("forget vault 1") == "mirror 1 is still at /here/a"
  })
}

test "a mirror is forgotten once something else is at its path" with scenarios {
  with_vault(mirrors: ["a", "b"], () => {
    remove_tree("a")
    match each(0..4) {
      0 => make_folder("a")
      1 => move_folder("b", "a")
      2 => move_folder("june", "a")
      else => _ = output_of("init a")
    }

    expect output_of("forget vault 1") == "Forgot mirror 1.\n"
  })
}

test "after a dead disk, a promoted mirror carries on with the other mirrors" with scenarios {
  with_vault(mirrors: ["a", "b"], () => {
    _ = output_of("backup vault june")
    _ = output_of("{withdraw_ann} --no-sweep")
    for folder in ["vault", "january"] { remove_tree(folder) }
    expect output_of("promote a")
      == "Mirror 1 is now the vault. The old vault is mirror 3, until you forget it.\n"
    expect clean_refusal_of("promote a") == "a isn't a mirror"
    expect clean_refusal_of("forget a 1") == "there's no mirror 1"

    // Generation 3 never reached it, but its number did.
    expect output_of("backup a june") == "Saved generation 4, without 1 withdrawn volunteer.\n"
    remove_tree("june")
    old_vault = "it's the old vault, at /here/vault, and is away until it's forgotten"
    expect clean_refusal_of("mirror a vault") == "mirror 3 wasn't updated: {old_vault}"
    expect mirror_lines("sweep a", is_final: false)
      == ["2: finished", "3: not finished: {old_vault}"]

    // The old vault and the other mirror had both saved the notice.
    move_folder("b", "away")
    expect output_of("withdraw a V7 2024-03-01 --no-sweep") == ann_is_acknowledged

    _ = output_of("forget a 3")
    expect mirror_lines("receipt a", is_final: true).size == 2 and not is_ann_on_disk()
    expect output_of("mirror a vault") == "Mirror 4 is up to date, with 3 generations.\n"
  })
}

test "a mirror has heard of one that was made after its last update" with scenarios {
  with_vault(mirrors: ["a", "b"], () => {
    remove_tree("vault")
    move_folder("b", "away")
    _ = output_of("promote a")
    expect awaited_by("withdraw a V7 2024-03-01") == "mirrors 2, 3"
  })
}

test "a promoted mirror takes nothing from one that had got further" with scenarios {
  with_vault(mirrors: ["a", "b"], () => {
    move_folder("a", "away")
    commands = each(
      ["backup vault june", "mirror vault b"],
      ["mirror vault c", "mirror vault b"],
      ["separate vault V7 2024-03-01", "sweep vault"],
    )

    for command in commands { _ = output_of(command) }
    _ = output_of("promote away")
    expect clean_refusal_of("mirror away b").ends_with("promote /here/b")
  })
}

test "an old vault that has lost a notice holds up its acknowledgement" with scenarios {
  with_vault(mirrors: ["a"], () => {
    older = bytes_of("vault/ledger")
    _ = output_of("{withdraw_ann} --no-sweep")
    write_file("vault/ledger", older)
    _ = output_of("promote a")
    expect not shows_ann(restored(2, from: "a")) and shows_ann(restored(2))
    expect awaited_by("withdraw a V7 2024-03-01") == "mirror 2"
  })
}

test "an old vault that's still in use can't touch the new one or its mirrors" with scenarios {
  with_vault(mirrors: ["a", "b"], () => {
    for command in ["promote a", "sweep a", "discard vault 1"] { _ = output_of(command) }
    earlier = (files_in("a/"), files_in("b/"))
    expect mirror_lines(withdraw_ann, is_final: false).size == 2
    expect awaited_by(withdraw_ann) == "mirrors 1, 2"
    for folder in ["a", "b"] {
      expect clean_refusal_of("mirror vault {folder}").ends_with("so this is the old vault")
    }

    expect clean_refusal_of("forget vault 1") == "mirror 1 is still at /here/a"
    expect (files_in("a/"), files_in("b/")) == earlier
  })
}

test "a vault that was promoted can be replaced in its turn" with scenarios {
  with_vault(mirrors: ["a", "b"], () => {
    for command in ["promote a", "sweep a"] { _ = output_of(command) }
    expect output_of("promote b")
      == "Mirror 2 is now the vault. The old vault is mirror 4, until you forget it.\n"
    expect awaited_by("withdraw b V7 2024-03-01") == "mirrors 3, 4"
  })
}

test "whatever fails, a promotion or a forgetting that's reported lasts" with scenarios {
  with_vault(mirrors: ["a"], () => {
    remove_tree("vault")
    promotion = simulate(() => run_command("promote a"))
    scenarios.power_loss()
    again = run_command("promote a")
    if promotion.exit_code == 0 { expect again.stderr == "keeper: a isn't a mirror\n" }

    if simulate(() => run_command("forget a 2")).exit_code != 0 { _ = output_of("forget a 2") }
    scenarios.power_loss()
    expect restored(2, from: "a") == demo("june")
    expect mirror_lines("withdraw a V7 2024-03-01", is_final: true)
      == ["2: forgotten, on the operator's word"]
  })
}

test "a withdrawal that races a promotion is acknowledged only if it got there" with scenarios {
  with_vault(mirrors: ["a"], () => {
    commands: List<Text> = ["promote a", "{withdraw_ann} --no-sweep"]
    results = simulate(only: [:slow], () => tasks.map(commands, command => run_command(command)))
    expect results[0].exit_code == 0
    expect results[1].exit_code == if shows_ann(restored(2, from: "a")) { 3 } else { 0 }
  })
}
