// Tests `restore`.
import sim
import server/scenarios { read_file, remove_file, run_command, write_file }
import ../machine {
  bytes_of, output_of, read_registry, refusal_of, restored, with_vault, withdraw_ann,
}
import ../samples { demo }
import ../sheets { Sheet, Sheets }

test "each generation is restored byte for byte" with scenarios {
  with_vault(() => {
    expect restored(1) == demo("january")
    expect restored(2) == demo("june")
  })
}

test "a restore overwrites nothing, and returns nothing damaged" with scenarios {
  with_vault(() => {
    expect refusal_of("restore vault 1 june").contains("exists")
    expect read_file("june/answers.csv") == demo("june").answers
    expect refusal_of("restore vault 1 vault/out") == "can't restore into the vault"
    expect refusal_of("restore vault 3 out") == "there's no generation 3"
    expect run_command("restore vault 0 out").exit_code == 2

    write_file("vault/000001.generation", "rot")
    expect refusal_of("restore vault 1 out") == "vault/000001.generation is damaged"

    // Without its ledger, the keeper can't tell who has withdrawn.
    write_file("vault/ledger", "")
    expect refusal_of("restore vault 2 out") == "vault/ledger is damaged"
    remove_file("vault/ledger")
    expect refusal_of("restore vault 2 out") == "vault isn't a vault: it has no ledger"
    expect refusal_of("init vault") == "vault isn't empty"
  })
}

test "a vault file with one changed letter is damaged, though it still decodes" with scenarios {
  with_vault(() => {
    _ = output_of("{withdraw_ann} --no-sweep")

    // Either file would now hide Ann from her notice.
    path = each("vault/000001.generation", "vault/ledger")
    file = bytes_of(path)
    write_file(path, file.replace("V7", "V9"))
    expect refusal_of("restore vault 1 out") == "{path} is damaged"
    expect not run_command("sweep vault").stdout.contains("FINAL RECEIPT")
  })
}

test "whatever fails, a restored folder is whole, empty or marked" with scenarios {
  with_vault(() => {
    result = simulate(() => run_command("restore vault 2 out"))
    scenarios.power_loss()

    is_marked = read_file("out/INCOMPLETE") is not none
    has_files = Sheet.all.any(sheet => read_file("out/{sheet.file_name()}") is not none)
    if result.exit_code == 0 { expect has_files and not is_marked }
    if has_files and not is_marked { expect read_registry("out") == demo("june") }
  })
}

fn is_whole_empty_or_marked(folder: Str, whole: Sheets) -> Bool {
  read_file("{folder}/INCOMPLETE") is not none
    or Sheet.all.all(sheet => read_file("{folder}/{sheet.file_name()}") is none)
    or Sheet.all.all(sheet => read_file("{folder}/{sheet.file_name()}") == whole.text_of(sheet))
}

test "a failed restore stays marked while it clears up" with scenarios {
  with_vault(() => {
    good_syncs = each(0..=10)
    var operation = 1
    loop {
      // A kill could come at this pause.
      folder = "out{operation}"
      scenarios.set_disk_fault(:error_after(good_syncs), optional: true, checks_next_run: false)
      (result, is_safe) = sim.pause_at_file_operation(
        operation,
        1m,
        () => run_command("restore vault 2 {folder}"),
        _ => is_whole_empty_or_marked(folder, demo("june")),
      )

      expect is_whole_empty_or_marked(folder, demo("june"))
      expect (result.exit_code == 0) == (good_syncs == 10)  // So each of its syncs has failed.
      if is_safe is none { break }
      expect is_safe == true
      operation += 1
    }
  })
}

test "a restore that fills the disk leaves nothing, and can be tried again" with scenarios {
  with_vault(() => {
    operation = each(1..=100)
    (result, paused) = sim.pause_at_file_operation(
      operation,
      1m,
      () => run_command("restore vault 2 out"),
      _ => scenarios.set_disk_fault(:full, optional: true),
    )

    if paused is not none { expect operation < 100 }  // So no operation was left out.
    scenarios.set_disk_fault(:ok, optional: true)
    if result.exit_code != 0 { _ = output_of("restore vault 2 out") }
    expect read_registry("out") == demo("june") and read_file("out/INCOMPLETE") is none
  })
}
