// Runs the commands on a vault with many volunteers and many withdrawals.
import server/scenarios { run_command, write_file }
import ../checksummed
import ../ledger { Ledger }
import ../machine { bytes_of, move_folder, output_of, verdicts_in, with_machine, write_registry }
import ../model { World }
import ../samples { badge_of }

const crowd_size = 30_000
const leaver_count = 3_000

// Makes a vault in which everybody has been renumbered, and a tenth have given notice.
fn make_crowded_vault() {
  var files = World {}.files()
  files.totals = "measure,stimulus,color,count\nvolunteers,,,{crowd_size}\n"
  for at in 0..crowd_size {
    files.volunteers += "S{at},2026-01-01,\n"
    files.former_ids += "S{at},V{at},2024-01-01\n"
  }

  write_registry("live", files)
  _ = output_of("init vault")
  _ = output_of("backup vault live")

  // It would take too long to run a command for each notice.
  var ledger = checksummed.decode<Ledger>(bytes_of("vault/ledger")) else panic("it's sound")
  for at in 0..leaver_count {
    _ = ledger.withdraw(badge_of("V{at}", "2024-01-01"), Clock.now())
  }

  write_file("vault/ledger", checksummed.encode(ledger))
}

// A command whose work grows with volunteers times withdrawals overruns the test's time limit.
test "no command is slow in a vault with thousands of withdrawals" with scenarios {
  with_machine(() => {
    make_crowded_vault()
    (command, exit_code, receipt_count) = each(
      ("sweep vault", 0, leaver_count),
      ("receipt vault", 3, leaver_count),
      ("withdraw vault S9999 2026-01-01", 0, 1),
      ("backup vault live", 0, 0),
      ("restore vault 1 out", 0, 0),
      ("list vault", 0, 0),
      ("discard vault 1", 0, 0),
      ("undiscard vault 1", 0, 0),
      ("join vault S1 2026-01-01 S2 2026-01-01", 0, 0),
      ("separate vault S9999 2026-01-01", 0, 0),
    )

    result = run_command(command)
    expect (result.exit_code, verdicts_in(result.stdout).size) == (u8(exit_code), receipt_count)
  })
}

test "nor is one slow when that vault has a mirror" with scenarios {
  with_machine(() => {
    make_crowded_vault()
    for command in ["mirror vault a", "separate vault S9999 2026-01-01"] { _ = output_of(command) }
    if each(false, true) { move_folder("a", "away") }
    expect verdicts_in(output_of("sweep vault")).size == leaver_count
  })
}
