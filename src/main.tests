// These tests span the commands. Those in end_to_end/ each have one subject. Both kinds run the
// real main on a simulated machine, with the helpers in machine.tests.
import sim
import tasks
import server/scenarios { run_command }
import ./machine {
  output_of, restored, shows_ann, with_machine, with_vault, withdraw_ann, write_registry,
}
import ./samples { demo }

test "commands at the same time lose no notice and no generation" with scenarios {
  with_vault(() => {
    commands: List<Text> = [
      withdraw_ann,
      "backup vault june",
      "withdraw vault V8 2024-04-12",
      "backup vault june",
    ]
    results = simulate(only: [:slow], () => tasks.map(commands, command => run_command(command)))
    expect results.all(result => result.exit_code == 0)

    expect output_of("receipt vault").count("FINAL RECEIPT") == 2
    for number in 2..=4 {
      expect restored(number).answers.lines()[1..] == ["V7,A,red,2026-05-21"]
    }
  })
}

test "a slow init can't wipe the notices of a vault that was made meanwhile" with scenarios {
  with_machine(() => {
    write_registry("june", demo("june"))
    operation = each(1..=30)
    (slow, quick) = sim.pause_at_file_operation(
      operation,
      1m,
      () => run_command("init vault"),
      _ => {
        result = run_command("init vault")
        _ = output_of("backup vault june")
        _ = output_of("{withdraw_ann} --no-sweep")
        result
      },
    )

    other = quick else return
    expect operation < 30  // So no operation was left out.
    expect [slow.exit_code, other.exit_code].sorted() == [0, 1]
    expect not shows_ann(restored(1))
  })
}
