// Tests `init`, `backup` and `list`.
import sim
import server/scenarios { remove_file, run_command, write_file }
import ../machine {
  how_to_correct, is_ann_on_disk, is_listed, output_of, refusal_of, remove_demo_registries,
  remove_tree, restored, with_vault, write_registry,
}
import ../samples { demo, june_with_ann_as_t2 }

test "generations are listed, and so are those that are damaged or missing" with scenarios {
  with_vault(() => {
    expect output_of("list vault").count(": taken 20") == 2

    write_file("vault/000001.generation", "rot")
    remove_file("vault/000002.generation")
    result = run_command("list vault")
    expect result.exit_code == 1
    expect result.stdout.lines() == [
      "Generation 1: can't be read: vault/000001.generation is damaged",
      `Generation 2: can't be read: "vault/000002.generation": no such file or folder`,
    ]
  })
}

test "only an empty folder becomes a vault, and only a vault takes backups" with scenarios {
  with_vault(() => {
    expect refusal_of("init vault") == "vault isn't empty"
    expect refusal_of("backup june vault") == "june isn't a vault: it has no ledger"
    expect run_command("backup vault").exit_code == 2
  })
}

test "a registry that a volunteer couldn't be withdrawn from isn't backed up" with scenarios {
  with_vault(() => {
    write_file("january/consent.pdf", "Ann")
    expect refusal_of("backup vault january")
      == "january/consent.pdf isn't one of the registry's five files"

    write_file("june/former_ids.csv", "volunteer,former_id,issued\nV8,V7,2024-03-01\n")
    expect refusal_of("backup vault june").ends_with("which belong to two people. {how_to_correct}")
    expect output_of("list vault").lines().size == 2
  })
}

test "a registry that changes while it's read isn't backed up" with scenarios {
  with_vault(() => {
    var refusals = 0
    for operation in 1..60 {
      write_registry("live", demo("january"))
      (result, _) = sim.pause_at_file_operation(
        operation,
        1m,
        () => run_command("backup vault live"),
        _ => write_registry("live", demo("june")),
      )

      expect result.stderr is "" | "keeper: live changed while it was being read\n"
      if result.exit_code == 1 { refusals += 1 }
    }

    expect refusals > 0
  })
}

test "whatever fails, a backup is whole or absent, and the older ones are safe" with scenarios {
  with_vault(() => {
    result = simulate(() => run_command("backup vault june"))
    scenarios.power_loss()

    expect restored(1) == demo("january") and restored(2) == demo("june")
    if result.exit_code == 0 or is_listed(3) { expect restored(3) == demo("june") }
  })
}

test "whatever fails in a backup, whoever is in its generation can be withdrawn" with scenarios {
  with_vault(() => {
    // Ann is now T2, and Dana is new. No earlier backup has had either identifier.
    var live = june_with_ann_as_t2()
    live.volunteers += "T3,2026-09-01,Dana Reyes\n"
    live.totals = live.totals.replace("volunteers,,,3", "volunteers,,,4")
    write_registry("live", live)

    result = simulate(() => run_command("backup vault live"))
    if each(false, true) { scenarios.power_loss() }
    if result.exit_code != 0 and not is_listed(3) { return }

    remove_demo_registries()
    remove_tree("live")
    for volunteer in ["T2 2026-02-15", "T3 2026-09-01"] {
      expect output_of("withdraw vault {volunteer}").contains("FINAL RECEIPT")
    }

    expect not is_ann_on_disk() and scenarios.count_files_containing("Dana") == 0

    // If the backup failed, a later power cut may still take away a file that it never synced.
    if result.exit_code == 0 or is_listed(3) { expect restored(3) == restored(2) }
  })
}
