// Tests making a mirror, finding it at its path, and updating it.
import tasks
import server/scenarios { read_file_bytes, remove_file, run_command, write_file }
import ../machine {
  bytes_of, clean_refusal_of, files_in, make_folder, make_hard_link, make_symlink, move_folder,
  output_of, refusal_of, remove_tree, restored, spoil, with_vault, withdraw_ann, withdraw_ben,
  write_registry,
}
import ../samples { demo, june_with_links }

test "a mirror lists and restores what has reached it, without the vault" with scenarios {
  with_vault(mirrors: ["a"], () => {
    earlier = output_of("list vault")
    _ = output_of("backup vault june")
    remove_tree("vault")
    move_folder("a", "elsewhere")

    expect output_of("list elsewhere") == earlier
    expect restored(1, from: "elsewhere") == demo("january")
    expect restored(2, from: "elsewhere") == demo("june")
    expect refusal_of("restore elsewhere 3 out") == "there's no generation 3"
  })
}

test "an update brings new generations, however the path is spelled" with scenarios {
  with_vault(mirrors: ["a", "deep/b"], () => {
    make_symlink("deep", "link")
    _ = output_of("backup vault january")
    expect output_of("mirror vault {each("deep/b/", "/here/deep/b", "link/b", "a/../deep/b")}")
      == "Mirror 2 is up to date, with 3 generations.\n"
    expect restored(3, from: "deep/b") == demo("january")
  })
}

test "no withdrawn row is copied, even before the vault is swept" with scenarios {
  with_vault(() => {
    _ = output_of("{withdraw_ann} --no-sweep")
    writes_before = scenarios.count_writes_containing("teal")
    _ = output_of("mirror vault a")
    expect scenarios.count_writes_containing("teal") == writes_before
    for number in 1..=2 { expect restored(number, from: "a") == restored(number) }
  })
}

test "the other commands are refused on a mirror" with scenarios {
  with_vault(mirrors: ["a"], () => {
    command = each(
      "backup a june",
      "withdraw a V7 2024-03-01",
      "sweep a",
      "receipt a",
      "discard a 1",
      "discard a 1 --for-good",
      "undiscard a 1",
      "join a V7 2026-05-20 V8 2024-04-12",
      "separate a V7 2024-03-01",
      "mirror a b",
      "forget a 1",
    )

    expect clean_refusal_of(command) == "a is a mirror. Use its vault, or promote it if that's lost"
    expect clean_refusal_of("init a") == "a isn't empty"
  })
}

test "any other folder is refused, as is one inside the vault or a mirror" with scenarios {
  with_vault(mirrors: ["a", "b", "c"], () => {
    for command in ["init other", "mirror other theirs", "init plain"] { _ = output_of(command) }
    move_folder("b", "moved")
    make_symlink("vault", "link")
    not_ours = "isn't empty, and isn't a mirror of this vault"
    (folder, message) = each(
      ("june", not_ours),
      ("other", not_ours),
      ("theirs", not_ours),
      ("moved", not_ours),
      ("vault", "is inside the vault"),
      ("link/new/er", "is inside the vault"),
      ("c/new", "is inside mirror 3"),
      ("b/new", "is inside mirror 2"),
      ("moved/new", "is inside a vault or a mirror"),
    )

    expect clean_refusal_of("mirror vault {folder}") == "{folder} {message}"
    _ = clean_refusal_of("mirror plain {each("june", "a", "june/totals.csv")}")
    expect output_of("mirror vault d").starts_with("Mirror 4 ")
  })
}

test "nothing is restored into a mirror, even one that's away" with scenarios {
  with_vault(mirrors: ["a", "b"], () => {
    move_folder("b", "away")
    expect clean_refusal_of("restore vault 1 a/out") == "a/out is inside mirror 1"
    expect clean_refusal_of("restore vault 1 b") == "b is inside mirror 2"
    expect clean_refusal_of("restore a 1 vault/out") == "vault/out is inside a vault or a mirror"
  })
}

test "a mirror that isn't at its path is away, whatever is there instead" with scenarios {
  with_vault(mirrors: ["a", "b"], () => {
    move_folder("a", "away")
    match each(0..4) {
      0 => {}
      1 => make_folder("a")
      2 => move_folder("b", "a")
      else => _ = output_of("init a")
    }

    expect clean_refusal_of("mirror vault a")
      == "mirror 1 wasn't updated: it's away, and isn't at /here/a"

    remove_tree("a")
    move_folder("away", "a")
    expect output_of("mirror vault a").starts_with("Mirror 1 ")
  })
}

test "a mirror that knows more than an older ledger is left untouched" with scenarios {
  with_vault(() => {
    before_mirror = bytes_of("vault/ledger")
    _ = output_of("mirror vault a")
    older = each(before_mirror, bytes_of("vault/ledger"))

    // The vault goes on to have as many of them as the mirror.
    (lost, instead, news) = each(
      ("{withdraw_ann} --no-sweep", "{withdraw_ben} --no-sweep", "a notice"),
      ("separate vault V7 2024-03-01", "join vault V7 2026-05-20 V8 2024-04-12", "a correction"),
      ("backup vault june", "backup vault january", "a generation, number 3,"),
    )

    for command in [lost, "mirror vault a"] { _ = output_of(command) }
    write_file("vault/ledger", older)
    remove_file("vault/000003.generation")
    scenarios.wait(1s)
    if each(false, true) { _ = run_command(instead) }
    if each(false, true) { _ = run_command("discard vault 3 --for-good") }

    expect clean_refusal_of("mirror vault a")
      == "mirror 1 wasn't updated: it counts as away: it has {news} that the vault doesn't know of."
        + " If the vault has lost it, promote /here/a"
  })
}

test "a vault or a mirror that has lost its roster only lists and restores" with scenarios {
  with_vault(mirrors: ["a"], () => {
    folder = each("vault", "a")
    path = "{folder}/mirrors.roster"
    fate = each("missing", "damaged")
    if fate == "missing" { remove_file(path) } else { write_file(path, "rot") }

    expect clean_refusal_of("withdraw {folder} V7 2024-03-01") == "{path} is {fate}"
    _ = clean_refusal_of("mirror vault a")
    expect restored(2, from: folder) == demo("june")
  })
}

test "whatever fails in making a mirror, repeating it finishes the job" with scenarios {
  with_vault(() => {
    first = simulate(() => run_command("mirror vault a"))
    if each(false, true) { scenarios.power_loss() }
    if first.exit_code != 0 {
      expect output_of("mirror vault a") == "Mirror 1 is up to date, with 2 generations.\n"
    }

    scenarios.power_loss()
    expect restored(1, from: "a") == demo("january") and restored(2, from: "a") == demo("june")
    expect output_of("mirror vault a").starts_with("Mirror 1 ")
    expect files_in("a/").size == 4
  })
}

test "an update brings discards, and a generation that's put back returns" with scenarios {
  with_vault(mirrors: ["a"], () => {
    january = bytes_of("vault/000001.generation")
    _ = output_of("discard vault 1 --for-good")
    expect restored(1, from: "a") == demo("january")

    expect output_of("mirror vault a") == "Mirror 1 is up to date, with 1 generation.\n"
    expect read_file_bytes("a/000001.generation") is none
    expect output_of("list a") == output_of("list vault")

    write_file("vault/000001.generation", january)
    expect output_of("mirror vault a") == "Mirror 1 is up to date, with 2 generations.\n"
  })
}

test "a generation that an older ledger has skipped isn't taken for discarded" with scenarios {
  with_vault(mirrors: ["a"], () => {
    older = bytes_of("vault/ledger")
    for command in ["backup vault june", "backup vault june", "mirror vault a"] {
      _ = output_of(command)
    }

    write_file("vault/ledger", older)
    remove_file("vault/000003.generation")
    expect clean_refusal_of("mirror vault a").contains("a generation, number 3, that the vault")

    expect clean_refusal_of("discard vault 3").contains("--for-good")
    _ = output_of("discard vault 3 --for-good")
    expect output_of("mirror vault a") == "Mirror 1 is up to date, with 3 generations.\n"
  })
}

test "a generation that's damaged or missing on one side is mended from the other" with scenarios {
  with_vault(mirrors: ["a"], () => {
    spoil("vault/000001.generation")
    spoil("a/000002.generation")
    expect output_of("mirror vault a") == "Mirror 1 is up to date, with 2 generations.\n"
    expect restored(1) == demo("january") and restored(2, from: "a") == demo("june")
    expect output_of("list a") == output_of("list vault")
  })
}

test "a damaged generation that the ledger doesn't list is mended too" with scenarios {
  with_vault(mirrors: ["a"], () => {
    folder = each("vault", "a")
    older = bytes_of("{folder}/ledger")
    for command in ["backup vault june", "backup vault january", "mirror vault a"] {
      _ = output_of(command)
    }

    write_file("{folder}/ledger", older)
    write_file("{folder}/000003.generation", "rot")
    expect output_of("mirror vault a") == "Mirror 1 is up to date, with 4 generations.\n"
    expect restored(3, from: folder) == demo("june")
      and restored(4, from: folder) == demo("january")
  })
}

test "mending never replaces another backup that has the same number" with scenarios {
  with_vault(mirrors: ["a"], () => {
    // The first to have the number contradicts the older ledger, and is lost for a while.
    older = bytes_of("vault/ledger")
    write_registry("wrong", june_with_links("V8,V7,2024-03-01\n"))
    _ = output_of("separate vault V7 2024-03-01")
    for command in ["join vault V8 2024-04-12 V7 2024-03-01", "backup vault wrong"] {
      _ = output_of(command)
    }

    first = bytes_of("vault/000003.generation")
    write_file("vault/ledger", older)
    remove_file("vault/000003.generation")
    scenarios.wait(1s)
    for command in ["backup vault june", "mirror vault a"] { _ = output_of(command) }

    write_file("vault/ledger", older)
    write_file("vault/000003.generation", first)
    expect refusal_of("mirror vault a").ends_with("vault/000003.generation is another backup")
    expect bytes_of("vault/000003.generation") == first
  })
}

test "a generation that neither side has is named, and the rest is done" with scenarios {
  with_vault(mirrors: ["a"], () => {
    for folder in ["vault", "a"] { write_file("{folder}/000001.generation", "rot") }
    _ = output_of("backup vault june")
    expect refusal_of("mirror vault a")
      == "mirror 1 isn't up to date: generation 1 couldn't be copied: "
        + "vault/000001.generation is damaged"
    expect restored(3, from: "a") == demo("june")

    _ = output_of("discard vault 1 --for-good")
    expect output_of("mirror vault a") == "Mirror 1 is up to date, with 2 generations.\n"
  })
}

test "a discard that a hard link would defeat isn't reported as done" with scenarios {
  with_vault(mirrors: ["a"], () => {
    make_hard_link("a/000001.generation", "twin")
    _ = output_of("discard vault 1")
    expect refusal_of("mirror vault a").contains("generation 1 couldn't be discarded")
  })
}

test "whatever fails in an update, neither side loses anything" with scenarios {
  with_vault(mirrors: ["a"], () => {
    // Generation 4 has a link that's since been corrected, and only the mirror has generation 2.
    mistaken = june_with_links("V7,T1,2025-01-01\n")
    write_registry("wrong", mistaken)
    for command in ["backup vault june", "mirror vault a", "backup vault wrong"] {
      _ = output_of(command)
    }

    for command in ["separate vault T1 2025-01-01", "discard vault 3"] { _ = output_of(command) }
    remove_file("vault/000002.generation")
    write_file("a/000001.generation", "rot")

    first = simulate(() => run_command("mirror vault a"))
    if each(false, true) { scenarios.power_loss() }
    expect restored(1) == demo("january") and restored(2, from: "a") == demo("june")
    if read_file_bytes("a/000004.generation") is not none {
      expect restored(4, from: "a") == mistaken
    }

    if first.exit_code != 0 { _ = output_of("mirror vault a") }
    scenarios.power_loss()
    for folder in ["vault", "a"] {
      expect output_of("list {folder}").count("Generation ") == 3
      expect [1, 2, 4].map(number => restored(number, from: folder))
        == [demo("january"), demo("june"), mistaken]
    }
  })
}

test "two vaults that race for a folder, or name each other, don't hang or share" with scenarios {
  with_vault(() => {
    _ = output_of("init other")
    commands: List<Text> = [
      "mirror vault other", "mirror other vault", "mirror vault a", "mirror other a",
    ]
    results = simulate(only: [:slow], () => tasks.map(commands, command => run_command(command)))
    expect results.map(result => result.exit_code).sorted() == [0, 1, 1, 1]
  })
}
