// Tests `discard` and `undiscard`.
import tasks
import server/scenarios { read_file_bytes, remove_file, run_command, write_file }
import ../machine {
  back_up, bytes_of, clean_refusal_of, expect_only_ann_is_gone, file_in, is_ann_on_disk, is_listed,
  listing, make_hard_link, output_of, progress_of, refusal_of, remove_demo_registries, remove_tree,
  restored, set_mode, with_vault, withdraw_ann,
}
import ../samples { demo, june_with_ann_as_t2 }

fn stored_numbers(folder: Str = "vault") -> List<Int> {
  [1, 2, 3].filter(number => read_file_bytes(file_in(folder, number)) is not none)
}

test "a discarded generation is set aside, through backups and sweeps" with scenarios {
  with_vault(commands: ["discard vault 1", "backup vault june", "sweep vault"], () => {
    expect listing() == ["Generation 2", "Generation 3", "Set aside: generation 1."]
    expect clean_refusal_of("restore vault 1 out") == "generation 1 is set aside"
    expect stored_numbers() == [1, 2, 3]
  })
}

test "setting another aside deletes it, and repeating either changes nothing" with scenarios {
  with_vault(commands: ["discard vault 1"], () => {
    for number in [2, 1, 2] {
      expect output_of("discard vault {number}") == "Discarded generation {number}.\n"
      expect listing() == ["Set aside: generation 2."] and stored_numbers() == [2]
    }

    expect clean_refusal_of("restore vault 1 out") == "there's no generation 1"
    expect clean_refusal_of("discard vault 3") == "there's no generation 3"
  })
}

test "one that can't be read goes only for good, which doesn't disturb what's aside"
    with scenarios {
  with_vault(commands: ["discard vault 1"], () => {
    state = each("sound", "damaged", "missing", "forbidden")
    if state == "forbidden" { set_mode("vault/000002.generation", 0) }
    if state == "damaged" { write_file("vault/000002.generation", "rot") }
    if state == "missing" { remove_file("vault/000002.generation") }
    if state != "sound" {
      message = clean_refusal_of("discard vault 2")
      expect message.starts_with("generation 2 can't be read: ") and message.contains("--for-good")
    }

    expect output_of("discard vault 2 --for-good") == "Discarded generation 2.\n"
    expect listing() == ["Set aside: generation 1."] and stored_numbers() == [1]

    expect output_of("discard vault 1 --for-good") == "Discarded generation 1.\n"
    expect listing().is_empty() and stored_numbers().is_empty()
  })
}

test "a plain discard doesn't delete an intact backup that waits for a damaged one" with scenarios {
  with_vault(() => {
    older = bytes_of("vault/ledger")
    for _ in 3..=4 { _ = output_of("backup vault june") }
    third = bytes_of("vault/000003.generation")
    write_file("vault/ledger", older)
    write_file("vault/000003.generation", third[..third.size - 1])

    expect clean_refusal_of("discard vault 4").contains("--for-good")
    expect output_of("discard vault 3 --for-good") == "Discarded generation 3.\n"
    expect restored(4) == demo("june")
  })
}

test "nor does it discard one that hadn't reached a promoted mirror" with scenarios {
  with_vault(
    commands: [
      "mirror vault a",
      "mirror vault b",
      "backup vault june",
      "mirror vault b",
      "{withdraw_ann} --no-sweep",
      "promote a",
    ],
    () => {
      expect clean_refusal_of("discard a 3").contains("--for-good")
      _ = run_command("sweep a")
      expect stored_numbers("b") == [1, 2, 3]

      expect output_of("discard a 3 --for-good") == "Discarded generation 3.\n"
      _ = run_command("sweep a")
      expect stored_numbers("b") == [1, 2]
    },
  )
}

test "on a full disk, only a discard for good deletes anything" with scenarios {
  with_vault(commands: ["discard vault 1"], () => {
    scenarios.set_disk_fault(:full)
    _ = clean_refusal_of("discard vault 2")
    _ = refusal_of("discard vault 1 --for-good")
    expect listing() == ["Generation 2"] and stored_numbers() == [2]

    scenarios.set_disk_fault(:ok)
    expect output_of(withdraw_ann).contains("FINAL RECEIPT")
  })
}

test "a discard for good makes room on a full disk, and can be finished afterward" with scenarios {
  with_vault(() => {
    scenarios.set_disk_fault(:full)
    expect run_command("discard vault 1 --for-good").exit_code == 1
    expect read_file_bytes("vault/000001.generation") is none

    scenarios.set_disk_fault(:ok)
    _ = output_of("discard vault 1 --for-good")
    expect not is_listed(1) and restored(2) == demo("june")
  })
}

test "a discard is refused if a hard link would defeat it, now or later" with scenarios {
  with_vault(commands: ["discard vault 1"], () => {
    make_hard_link(each("vault/000001.generation", "vault/000002.generation"), "twin")
    expect clean_refusal_of("discard vault 2").contains("has another hard link")
    expect output_of("discard vault 1") == "Discarded generation 1.\n"
  })
}

test "what's set aside holds up Ann's receipt until it's swept" with scenarios {
  with_vault(commands: ["discard vault 2", "discard vault 1 --for-good"], () => {
    remove_demo_registries()
    _ = output_of("{withdraw_ann} --no-sweep")
    expect progress_of("receipt vault")
      == ["finished generations: none", "set-aside generation 2 is waiting for a sweep"]

    make_hard_link("vault/000002.generation", "twin")
    expect progress_of("sweep vault")[1].starts_with("set-aside generation 2 couldn't be written")
    remove_tree("twin")

    expect output_of("sweep vault").ends_with("finished generations: none\n")
    expect not is_ann_on_disk() and listing() == ["Set aside: generation 2."]
  })
}

test "if it's damaged, it holds up her receipt until it's discarded for good" with scenarios {
  with_vault(commands: ["discard vault 2"], () => {
    remove_demo_registries()
    write_file("vault/000002.generation", "S41,A,teal")
    _ = output_of("discard vault 2")
    expect progress_of(withdraw_ann)[1].starts_with("set-aside generation 2 couldn't be read")

    _ = output_of("discard vault 2 --for-good")
    expect output_of("receipt vault").contains("FINAL RECEIPT") and not is_ann_on_disk()
  })
}

test "no mirror keeps or is sent what's set aside, and none sets anything aside" with scenarios {
  with_vault(commands: ["mirror vault a", "discard vault 1"], () => {
    expect restored(1, from: "a") == demo("january")
    for at, folder in ["a", "b"] {
      expect output_of("mirror vault {folder}")
        == "Mirror {at + 1} is up to date, with 1 generation.\n"
      expect listing(folder) == ["Generation 2"] and stored_numbers(folder) == [2]
    }

    expect listing() == ["Generation 2", "Set aside: generation 1."]
  })
}

test "whatever fails in a discard, its generation is listed or set aside" with scenarios {
  with_vault(commands: ["discard vault 1"], () => {
    (january, june) = (bytes_of("vault/000001.generation"), bytes_of("vault/000002.generation"))
    result = simulate(() => run_command("discard vault 2"))
    scenarios.power_loss()

    expect bytes_of("vault/000002.generation") == june
    if result.exit_code != 0 and listing() == ["Generation 2", "Set aside: generation 1."] {
      expect bytes_of("vault/000001.generation") == january
      return
    }

    expect listing() == ["Set aside: generation 2."]
    expect clean_refusal_of("restore vault 1 out") == "there's no generation 1"
    if result.exit_code != 0 {
      // A plain discard of the first succeeds, but it's for another command to delete it.
      earlier = stored_numbers()
      if each(false, true) { _ = output_of("discard vault 1") }
      expect stored_numbers() == earlier
      _ = output_of(each("discard vault 2", "discard vault 1 --for-good", "sweep vault"))
    }

    expect listing() == ["Set aside: generation 2."] and stored_numbers() == [2]
  })
}

test "whatever fails in a discard, repeating it finishes the job" with scenarios {
  with_vault(commands: ["discard vault 1"], () => {
    scenarios.check_all_or_nothing("discard vault 2", reads: ["list vault"])
  })
}

test "whatever fails in a discard, it loses no generation that an older ledger lacks"
    with scenarios {
  with_vault(() => {
    older = bytes_of("vault/ledger")
    for _ in 3..=4 { _ = output_of("backup vault june") }
    write_file("vault/ledger", older)

    number = each(2, 3, 4)
    _ = simulate(() => run_command("discard vault {number}"))
    lines = listing()
    expect lines.has("Generation {number}") or lines.has("Set aside: generation {number}.")
  })
}

test "whatever fails in a discard, nothing holds Ann after her final receipt" with scenarios {
  with_vault(commands: ["discard vault 1", "{withdraw_ann} --no-sweep"], () => {
    remove_demo_registries()
    _ = simulate(() => run_command(each("discard vault 2", "discard vault 1 --for-good")))
    expect is_ann_on_disk() and run_command("receipt vault").exit_code == 3
    expect output_of("sweep vault").contains("FINAL RECEIPT") and not is_ann_on_disk()
  })
}

test "it comes back with its number and its time, and reaches the mirrors again" with scenarios {
  with_vault(commands: ["mirror vault a"], () => {
    earlier = output_of("list vault")
    scenarios.wait(1h)
    for command in ["discard vault 1", "sweep vault", "undiscard vault 1"] {
      _ = output_of(command)
    }

    expect output_of("list vault") == earlier and listing("a") == ["Generation 2"]

    expect output_of("mirror vault a") == "Mirror 1 is up to date, with 2 generations.\n"
    expect output_of("list a") == earlier and restored(1, from: "a") == demo("january")
  })
}

test "naming a listed generation succeeds, and any other number is refused" with scenarios {
  with_vault(commands: ["backup vault june", "discard vault 1", "discard vault 2"], () => {
    expect output_of("undiscard vault 3") == "Generation 3 is back.\n"
    expect listing() == ["Generation 3", "Set aside: generation 2."]
    for number in [1, 4] {
      expect clean_refusal_of("undiscard vault {number}") == "generation {number} isn't set aside"
    }

    _ = output_of("discard vault 2 --for-good")
    expect clean_refusal_of("undiscard vault 2") == "generation 2 isn't set aside"
  })
}

test "a refusal doesn't even save what an older ledger has caught up on" with scenarios {
  with_vault(() => {
    older = bytes_of("vault/ledger")
    _ = back_up(june_with_ann_as_t2())
    write_file("vault/ledger", older)
    expect clean_refusal_of("undiscard vault 4").ends_with("generation 4 isn't set aside")

    write_file("vault/000001.generation", "rot")
    expect clean_refusal_of("discard vault 1").contains("--for-good")
  })
}

test "Ann doesn't come back with a generation that was aside when she withdrew" with scenarios {
  withdraw = each(withdraw_ann, "{withdraw_ann} --no-sweep")
  with_vault(commands: ["discard vault 2", withdraw, "undiscard vault 2", "mirror vault a"], () => {
    expect_only_ann_is_gone()
    expect restored(2, from: "a") == restored(2)
  })
}

test "one that was damaged while it was aside comes back, and can be mended" with scenarios {
  with_vault(commands: ["mirror vault a", "discard vault 1"], () => {
    write_file("vault/000001.generation", "rot")
    for command in ["undiscard vault 1", "sweep vault"] { _ = output_of(command) }
    expect restored(1) == demo("january")
  })
}

test "whatever fails in an undiscard, its generation is listed or set aside" with scenarios {
  with_vault(commands: ["discard vault 2"], () => {
    var result = simulate(() => run_command("undiscard vault 2"))
    if each(false, true) { result = run_command("undiscard vault 2") }
    scenarios.power_loss()

    if result.exit_code != 0 and listing() == ["Generation 1", "Set aside: generation 2."] {
      _ = output_of("undiscard vault 2")
    }

    expect listing() == ["Generation 1", "Generation 2"]
    expect restored(2) == demo("june")
  })
}

test "an undiscard that races a discard comes before it, or is refused" with scenarios {
  with_vault(commands: ["mirror vault a", "discard vault 1"], () => {
    remove_demo_registries()
    commands: List<Text> = ["undiscard vault 1", "discard vault 2", withdraw_ann, "mirror vault a"]
    results = simulate(only: [:slow], () => tasks.map(commands, command => run_command(command)))
    expect results[1..].all(result => result.exit_code == 0) and not is_ann_on_disk()

    _ = output_of("undiscard vault 2")
    kept: List<Int> = if results[0].exit_code == 0 { [1, 2] } else { [2] }
    expect listing() == kept.map(number => "Generation {number}") and stored_numbers() == kept
  })
}

const heard_of_undiscard = "it has an undiscard of generation 1 that the vault doesn't know of"

test "a promoted mirror that missed an undiscard doesn't cost another the generation"
    with scenarios {
  with_vault(
    commands: ["mirror vault a", "mirror vault b", "discard vault 1", "sweep vault"],
    () => {
      for command in ["undiscard vault 1", "mirror vault b", "promote a"] { _ = output_of(command) }
      _ = run_command("sweep a")
      expect clean_refusal_of("mirror a b").contains(heard_of_undiscard)
      expect restored(1, from: "b") == demo("january")

      _ = output_of("discard a 1")
      expect output_of("mirror a b") == "Mirror 2 is up to date, with 1 generation.\n"
    },
  )
}

test "nor does an older ledger, until it's told again what to do with it" with scenarios {
  with_vault(commands: ["mirror vault a", "discard vault 1"], () => {
    older = bytes_of("vault/ledger")
    for command in ["undiscard vault 1", "mirror vault a"] { _ = output_of(command) }
    write_file("vault/ledger", older)
    (command, kept) = each(
      ("undiscard vault 1", "2 generations"),
      ("discard vault 1", "1 generation"),
      ("discard vault 1 --for-good", "1 generation"),
    )

    expect clean_refusal_of("mirror vault a").contains(heard_of_undiscard)
    _ = output_of(command)
    expect output_of("mirror vault a") == "Mirror 1 is up to date, with {kept}.\n"
  })
}

test "setting another aside isn't taken for being told again" with scenarios {
  with_vault(commands: ["mirror vault a", "discard vault 1"], () => {
    older = bytes_of("vault/ledger")
    for command in ["undiscard vault 1", "mirror vault a"] { _ = output_of(command) }
    write_file("vault/ledger", older)
    _ = output_of("discard vault 2")
    expect clean_refusal_of("mirror vault a").contains(heard_of_undiscard)
  })
}

test "a promoted mirror passes on a discard that came after the undiscard" with scenarios {
  with_vault(commands: ["mirror vault a", "mirror vault b", "discard vault 1"], () => {
    for command in ["undiscard vault 1", "sweep vault", "discard vault 1", "mirror vault a"] {
      _ = output_of(command)
    }

    _ = output_of("promote a")
    expect clean_refusal_of("undiscard a 1") == "generation 1 isn't set aside"
    expect output_of("mirror a b") == "Mirror 2 is up to date, with 1 generation.\n"
  })
}
