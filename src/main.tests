// These tests run the real main on a simulated machine.
import sim
import server/scenarios { read_file, remove_file, run_command, write_file }
import ./machine { make_demo_vault, output_of, read_registry, refusal_of, restored, write_registry }
import ./samples { demo }
import ./sheets { Sheet }

fn with_demo_vault(scene: fn()) {
  scenarios.run(main, autostart: false, () => {
    make_demo_vault()
    scene()
  })
}

test "generations are listed, and so are those that are damaged or missing" with scenarios {
  with_demo_vault(() => {
    expect output_of("list vault").count(": taken 20") == 2

    write_file("vault/000001.generation", "rot")
    remove_file("vault/000002.generation")
    listing = run_command("list vault")
    expect listing.exit_code == 1
    expect listing.stdout.lines() == [
      "Generation 1: can't be read: vault/000001.generation is damaged",
      `Generation 2: can't be read: "vault/000002.generation": no such file or folder`,
    ]
  })
}

test "only an empty folder becomes a vault, and only a vault takes backups" with scenarios {
  with_demo_vault(() => {
    expect refusal_of("init vault") == "vault isn't empty"
    expect refusal_of("backup june vault") == "june isn't a vault: it has no ledger"
    expect run_command("backup vault").exit_code == 2
  })
}

test "a registry that a volunteer couldn't be withdrawn from isn't backed up" with scenarios {
  with_demo_vault(() => {
    write_file("january/consent.pdf", "Ann")
    expect refusal_of("backup vault january")
      == "january/consent.pdf isn't one of the registry's five files"

    write_file("june/former_ids.csv", "volunteer,former_id,issued\nV8,V7,2024-03-01\n")
    expect refusal_of("backup vault june").ends_with("which belong to two people")
    expect output_of("list vault").lines().size == 2
  })
}

test "a registry that changes while it's read isn't backed up" with scenarios {
  with_demo_vault(() => {
    var refusals = 0
    for operation in 1..60 {
      write_registry("live", demo("january"))
      (result, _) = sim.pause_at_file_operation(
        operation,
        1m,
        () => run_command("backup vault live"),
        _ => write_registry("live", demo("june")),
      )

      expect result.stderr is "" | "keeper: live changed while it was being read\n"
      if result.exit_code == 1 { refusals += 1 }
    }

    expect refusals > 0
  })
}

test "each generation is restored byte for byte" with scenarios {
  with_demo_vault(() => {
    expect restored(1) == demo("january")
    expect restored(2) == demo("june")
  })
}

test "a restore overwrites nothing, and returns nothing damaged" with scenarios {
  with_demo_vault(() => {
    expect refusal_of("restore vault 1 june").contains("exists")
    expect read_file("june/answers.csv") == demo("june").answers
    expect refusal_of("restore vault 1 vault/out") == "can't restore into the vault"
    expect refusal_of("restore vault 3 out") == "there's no generation 3"
    expect run_command("restore vault 0 out").exit_code == 2

    write_file("vault/000001.generation", "rot")
    expect refusal_of("restore vault 1 out") == "vault/000001.generation is damaged"

    // Without its ledger, the keeper can't tell who has withdrawn.
    write_file("vault/ledger", "")
    expect refusal_of("restore vault 2 out") == "vault/ledger is damaged"
    remove_file("vault/ledger")
    expect refusal_of("restore vault 2 out") == "vault isn't a vault: it has no ledger"
    expect refusal_of("init vault") == "vault isn't empty"
  })
}

test "whatever fails, a backup is whole or absent, and the older ones are safe" with scenarios {
  with_demo_vault(() => {
    result = simulate(() => run_command("backup vault june"))
    scenarios.power_loss()

    expect restored(1) == demo("january") and restored(2) == demo("june")
    if result.exit_code == 0 or output_of("list vault").contains("Generation 3") {
      expect restored(3) == demo("june")
    }
  })
}

test "whatever fails, a restored folder is whole, empty or marked" with scenarios {
  with_demo_vault(() => {
    result = simulate(() => run_command("restore vault 2 out"))
    scenarios.power_loss()

    is_marked = read_file("out/INCOMPLETE") is not none
    has_files = Sheet.all.any(sheet => read_file("out/{sheet.file_name()}") is not none)
    if result.exit_code == 0 { expect has_files and not is_marked }
    if has_files and not is_marked { expect read_registry("out") == demo("june") }
  })
}
