// These tests span the commands. Those in end_to_end/ each have one subject. Both kinds run the
// real main on a simulated machine, with the helpers in machine.tests.
import sim
import tasks
import server/scenarios { read_file, run_command, write_file }
import ./machine {
  ann_is_acknowledged, clean_refusal_of, files_in, mirror_lines, output_of, read_registry,
  refusal_of, restored, shows_ann, with_machine, with_vault, withdraw_ann, withdraw_ben,
  write_registry,
}
import ./samples { demo, june_with_links, missing_link }

test "commands at the same time lose no notice and no generation" with scenarios {
  with_vault(() => {
    commands: List<Text> = [
      withdraw_ann,
      "backup vault june",
      "withdraw vault V8 2024-04-12",
      "backup vault june",
    ]
    results = simulate(only: [:slow], () => tasks.map(commands, command => run_command(command)))
    expect results.all(result => result.exit_code == 0)

    expect output_of("receipt vault").count("FINAL RECEIPT") == 2
    for number in 2..=4 {
      expect restored(number).answers.lines()[1..] == ["V7,A,red,2026-05-21"]
    }
  })
}

test "a slow init can't wipe the notices of a vault that was made meanwhile" with scenarios {
  with_machine(() => {
    write_registry("june", demo("june"))
    operation = each(1..=30)
    (slow, quick) = sim.pause_at_file_operation(
      operation,
      1m,
      () => run_command("init vault"),
      _ => {
        result = run_command("init vault")
        _ = output_of("backup vault june")
        _ = output_of("{withdraw_ann} --no-sweep")
        result
      },
    )

    other = quick else return
    expect operation < 30  // So no operation was left out.
    expect [slow.exit_code, other.exit_code].sorted() == [0, 1]
    expect not shows_ann(restored(1))
  })
}

test "commands on a vault and its mirrors at the same time lose nothing" with scenarios {
  with_vault(mirrors: ["a"], () => {
    commands: List<Text> = [
      "mirror vault b",
      withdraw_ann,
      "restore a 2 out",
      "mirror vault b",
      "backup vault june",
      "{withdraw_ben} --no-sweep",
    ]
    results = simulate(only: [:slow], () => tasks.map(commands, command => run_command(command)))
    expect results.all(result => result.exit_code == 0)

    for folder in ["a", "b"] {
      expect restored(2, from: folder).answers.lines()[1..] == ["V7,A,red,2026-05-21"]
    }

    expect mirror_lines("sweep vault", is_final: true).size == 4
    expect output_of("list b").lines().size == 3
  })
}

test "Ann stays out of a mirror, which is then promoted" with scenarios {
  with_machine(() => {
    write_registry("june", demo("june"))
    expect output_of("init vault") == ""
    expect output_of("backup vault june") == "Saved generation 1.\n"
    expect output_of("mirror vault spare") == "Mirror 1 is up to date, with 1 generation.\n"
    expect output_of("{withdraw_ann} --no-sweep") == ann_is_acknowledged
    expect output_of("restore spare 1 out")
      == "Restored generation 1, without 1 withdrawn volunteer.\n"
    expect read_file("out/volunteers.csv")
      == "id,issued,name\nV8,2024-04-12,Ben Okafor\nV7,2026-05-20,Cleo Marsh\n"

    expect output_of("promote spare")
      == "Mirror 1 is now the vault. The old vault is mirror 2, until you forget it.\n"
    expect run_command("withdraw spare V8 2024-04-12 --no-sweep") == scenarios.CommandResult {
      exit_code: 3,
      stdout: "Withdrawal 2 is saved, but not acknowledged until it reaches mirror 2.\n",
    }

    expect clean_refusal_of("forget spare 2") == "mirror 2 is still at /here/vault"
  })
}

test "Ann stays out after a promotion, and damage isn't discarded" with scenarios {
  with_machine(() => {
    for month in ["january", "june"] { write_registry(month, demo(month)) }
    write_registry("nolink", june_with_links(missing_link))
    cases: List<(Text, Text)> = [
      ("init vault", ""),
      ("backup vault january", "Saved generation 1.\n"),
      ("mirror vault red", "Mirror 1 is up to date, with 1 generation.\n"),
      ("{withdraw_ann} --no-sweep", ann_is_acknowledged),
      ("backup vault june", "Saved generation 2, without 1 withdrawn volunteer.\n"),
      (
        "promote red",
        "Mirror 1 is now the vault. The old vault is mirror 2, until you forget it.\n",
      ),
      ("backup red nolink", "Saved generation 3, without 1 withdrawn volunteer.\n"),
    ]

    for (command, output) in cases { expect output_of(command) == output }
    write_file("red/000001.generation", "damaged\n")
    expect clean_refusal_of("discard red 1").contains("--for-good")
  })
}

test "the later of two discards is taken back" with scenarios {
  with_vault(() => {
    for number in 1..=2 {
      expect output_of("discard vault {number}") == "Discarded generation {number}.\n"
    }

    expect output_of("list vault") == "Set aside: generation 2.\n"
    expect output_of("undiscard vault 2") == "Generation 2 is back.\n"
    expect output_of("restore vault 2 out") == "Restored generation 2.\n"
    expect read_registry("out") == demo("june") and files_in("out/").size == 5
  })
}

test "a refused backup uses no number, a sweep mends the vault, and a discard for good is final"
    with scenarios {
  with_machine(() => {
    january = demo("january")
    write_registry("january", january)
    write_registry("stale", january)
    write_file("stale/totals.csv", january.totals.replace("answers,,,3", "answers,,,4"))

    expect output_of("init vault") == ""
    expect refusal_of("backup vault stale").contains("totals.csv")
    expect output_of("backup vault january") == "Saved generation 1.\n"
    expect output_of("mirror vault red") == "Mirror 1 is up to date, with 1 generation.\n"

    write_file("vault/000001.generation", "damaged\n")
    expect output_of("sweep vault") == ""
    expect output_of("restore vault 1 out") == "Restored generation 1.\n"
    expect read_registry("out") == january and files_in("out/").size == 5

    expect output_of("discard vault 1 --for-good") == "Discarded generation 1.\n"
    expect refusal_of("undiscard vault 1") == "generation 1 isn't set aside"
  })
}
