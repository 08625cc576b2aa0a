// Compares the keeper with the model in model.tests, over generated histories of backups,
// renumberings, withdrawals, discards and older ledgers.
import server/scenarios { run_command, write_file }
import ../machine {
  bytes_of, expect_answer, listing, make_folder, make_hard_link, output_of, refusal_of, remove_tree,
  restored, with_machine, write_registry,
}
import ../model { Archive, Color, ExpectedReceipt, Id, World }

type Step =
  | enroll(Id, Color, Color)
  | renumber(Id, Id)
  | roll_back(generation: u8)         // To a copy that the keeper didn't make.
  | back_up_restored(generation: u8)  // The restored folder becomes the live registry.
  | withdraw(generation: u8, pick: u8, sweeps: Bool)
  | discard(generation: u8, is_for_good: Bool)
  | discard_again(generation: u8, is_for_good: Bool)  // Any number that was ever used.
  | undiscard(generation: u8?)                        // That, or else the one that's set aside.
  | sweep

fn expect_backup(folder: Str, world: World, edit archive: Archive) {
  number = archive.back_up(world)
  expect output_of("backup vault {folder}").starts_with("Saved generation {number}")
}

fn expect_receipts(command: Str, expected: [ExpectedReceipt]) {
  result = run_command(command)
  expect result.stderr == ""
  expect result.exit_code == if expected.all(receipt => receipt.is_final) { 0 } else { 3 }

  // The model doesn't know the time.
  printed = result.stdout.lines().filter(line => not line.ends_with("Z"))
  expect printed.filter(line => not line.contains("acknowledged")).map(line => "{line}")
    == expected.flat_map(receipt => receipt.lines)
}

fn take_discard(number: Int, is_for_good: Bool, edit archive: Archive) {
  _ = output_of("discard vault {number}{if is_for_good { " --for-good" } else { "" }}")
  archive.discard(number, is_for_good)
}

fn take_step(step: Step, year: Int, edit live: World, edit archive: Archive) {
  match step {
    :enroll(id, first, second) => live.enroll(id, [first, second], year)
    :renumber(from, to) => live.renumber(from, to, year)
    :roll_back(generation) => live = archive.any_world(generation)
    :back_up_restored(generation) => {
      number = archive.any_generation(generation)
      _ = output_of("restore vault {number} live")
      live = archive.restored(number)
      expect_backup("live", live, edit archive)
      remove_tree("live")
    }
    :withdraw(generation, pick, sweeps) => {
      volunteer = archive.any_volunteer(generation, pick) else return
      command = "withdraw vault {volunteer.arguments(pick)}"
      number = archive.withdraw(volunteer.person)
      if sweeps {
        archive.sweep()
        expect_receipts(command, [archive.receipts()[number - 1]])
      } else {
        expect output_of("{command} --no-sweep").starts_with("Withdrawal {number} is acknowledged")
      }
    }
    :discard(generation, is_for_good) =>
      take_discard(archive.any_generation(generation), is_for_good, edit archive)
    :discard_again(generation, is_for_good) =>
      take_discard(Int(generation) % archive.worlds.size + 1, is_for_good, edit archive)
    :undiscard(generation) => {
      number =
        generation.map(pick => Int(pick) % archive.worlds.size + 1) else archive.set_aside else 1
      line: Text? = if archive.undiscard(number) { "Generation {number} is back.\n" } else { none }
      expect_answer("undiscard vault {number}", line)
    }
    :sweep => {
      archive.sweep()
      expect_receipts("sweep vault", archive.receipts())
    }
  }
}

// The receipts are compared after every step, and a final one has to be true of the disk.
fn expect_same_progress(archive: Archive) {
  var lines: List<Text> = archive.listed().map(number => "Generation {number}")
  if archive.set_aside is some(number) { lines.push("Set aside: generation {number}.") }
  expect listing() == lines

  expect_receipts("receipt vault", archive.receipts())
  for receipt in archive.receipts() {
    holding = scenarios.count_files_containing(model.name_of(receipt.person))
    expect (holding == 0) == receipt.is_final
  }
}

fn expect_same_restores(archive: Archive) {
  for number in 1..=archive.worlds.size {
    if archive.listed().has(number) {
      expect restored(number) == archive.restored(number).files()
    } else if archive.set_aside == number {
      expect refusal_of("restore vault {number} out") == "generation {number} is set aside"
    } else {
      expect refusal_of("restore vault {number} out") == "there's no generation {number}"
    }
  }
}

// Compares the restores before and after a last sweep.
fn expect_same_ending(edit archive: Archive) {
  expect_same_restores(archive)
  archive.sweep()
  expect_receipts("sweep vault", archive.receipts())
  expect_same_progress(archive)
  expect_same_restores(archive)
}

fn compare_with_model(steps: [Step]) {
  with_machine(() => {
    var live = World {}, archive = Archive {}
    _ = output_of("init vault")
    live.enroll(:a, [:red], 0)

    for at, step in steps {
      write_registry("live", live.files())
      expect_backup("live", live, edit archive)
      remove_tree("live")

      take_step(step, year: at + 1, edit live, edit archive)
      expect_same_progress(archive)
    }

    expect_same_ending(edit archive)
  })
}

test "restores and receipts match the model's, through any history" (steps: [Step; 10])
    with scenarios {
  compare_with_model(steps)
}

// Generated histories seldom have a later withdrawal finish first.
test "discards can finish one withdrawal and leave an earlier one waiting" with scenarios {
  compare_with_model([
    :enroll(:b, :teal, :gold),
    :withdraw(1, 0, false),
    :back_up_restored(1),
    :withdraw(1, 2, false),
    :discard(1, true),
    :discard(1, true),
    :discard(1, true),
    :discard(1, true),
    :roll_back(1),
    :renumber(:a, :b),
    :discard(0, true),
  ])
}

// Few identifiers are in use at first, so a renumbering picks from those who are there.
type Change = enroll(Id) | renumber(pick: u8, Id)

fn World.make(edit self, change: Change, year: Int) {
  match change {
    :enroll(id) => @enroll(id, [:teal], year)
    :renumber(mover, to) => @renumber(@any_id(mover), to, year)
  }
}

test "whichever ledger is put back, a later withdrawal matches the model's" (
  changes: [Change; 5],
  age: u8,
  generation: u8,
  pick: u8,
) with scenarios {
  with_machine(() => {
    var live = World {}, archive = Archive {}, ledgers = List<List<u8>>()
    _ = output_of("init vault")
    live.enroll(:a, [:red], 0)

    for at, change in changes {
      ledgers.push(bytes_of("vault/ledger"))
      write_registry("live", live.files())
      expect_backup("live", live, edit archive)
      live.make(change, year: at + 1)
    }

    remove_tree("live")
    write_file("vault/ledger", ledgers[Int(age) % ledgers.size])

    volunteer = archive.any_volunteer(generation, pick) else panic("nobody has left")
    notice = run_command("withdraw --no-sweep vault {volunteer.arguments(pick)}")
    expect notice.exit_code == 0
    _ = archive.withdraw(volunteer.person)
    expect_same_ending(edit archive)
  })
}

// A generation with a second hard link is left as a killed sweep would leave it.
fn withdraw_sparing(command: Str, is_spared: [Bool]) {
  make_folder("twins")
  for at, is_linked in is_spared {
    name = "{(at + 1).zero_pad(6)}.generation"
    if is_linked { make_hard_link("vault/{name}", "twins/{name}") }
  }

  expect run_command(command).stdout.contains(" is acknowledged")
  remove_tree("twins")
}

// Each link is in just one backup, which may come before the withdrawal or after it.
test "however far a sweep got, and whichever ledger is put back, a withdrawal can be given again" (
  changes: [Change; 5],
  is_spared: [Bool; 5],
  when: u8,
  age: u8,
  pick: u8,
) with scenarios {
  with_machine(() => {
    var live = World {}, archive = Archive {}, ledgers = List<List<u8>>(), command = ""
    _ = output_of("init vault")
    live.enroll(:a, [:red], 0)

    for at, change in changes {
      ledgers.push(bytes_of("vault/ledger"))
      write_registry("live", live.files())
      expect_backup("live", live, edit archive)
      if at == Int(when) % changes.size {
        volunteer = archive.any_volunteer(pick, pick) else panic("nobody has left")
        command = "withdraw vault {volunteer.arguments(0)}"
        withdraw_sparing(command, is_spared[..at + 1])
        _ = archive.withdraw(volunteer.person)
      }

      for edit volunteer in live.volunteers { volunteer.issues = [volunteer.present()] }
      live.make(change, year: at + 1)
    }

    write_file("vault/ledger", ledgers[Int(age) % ledgers.size])
    expect run_command("{command} --no-sweep").exit_code == 0
    write_registry("live", live.files())
    expect_backup("live", live, edit archive)
    remove_tree("live")
    expect_same_ending(edit archive)
  })
}
