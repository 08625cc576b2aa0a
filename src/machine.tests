// Helpers for tests that run the real main on a simulated machine.
import file_details
import io
import server/scenarios { read_file, read_file_bytes, remove_file, run_command, write_file }
import ./main as keeper
import ./samples { demo, demo_backups }
import ./sheets { Sheet, Sheets }

pub const withdraw_ann = "withdraw vault V7 2024-03-01"
pub const withdraw_ben = "withdraw vault V8 2024-04-12"
pub const ann_is_acknowledged = "Withdrawal 1 is acknowledged, for V7 issued 2024-03-01.\n"

// Runs the scene on a machine whose disk is empty.
pub fn with_machine(scene: fn()) { scenarios.run(keeper.main, autostart: false, scene) }

// Makes `vault` with a generation for each of the backups, gives it a mirror in each of those
// folders, runs the commands, and then runs the scene. Whatever is backed up, the demo's registries
// are in the folders `january` and `june`.
pub fn with_vault(
  backups: [Sheets] = demo_backups,
  mirrors: [Str] = [],
  commands: [Str] = [],
  scene: fn(),
) {
  with_machine(() => {
    for month in ["january", "june"] { write_registry(month, demo(month)) }
    expect output_of("init vault") == ""
    for at, files in backups { expect back_up(files) == "Saved generation {at + 1}.\n" }

    count = backups.size.with_noun("generation", "generations")
    for at, folder in mirrors {
      expect output_of("mirror vault {folder}") == "Mirror {at + 1} is up to date, with {count}.\n"
    }

    for command in commands { _ = output_of(command) }
    scene()
  })
}

// They hold Ann, so remove them before looking for her on the disk.
pub fn remove_demo_registries() {
  for month in ["january", "june"] { remove_tree(month) }
}

// Backs up a registry that's then removed, and returns what was printed.
pub fn back_up(files: Sheets, to: Str = "vault") -> Text {
  write_registry("live", files)
  output = output_of("backup {to} live")
  remove_tree("live")
  output
}

pub fn write_registry(folder: Str, files: Sheets) {
  for sheet in Sheet.all {
    write_file("{folder}/{sheet.file_name()}", files.text_of(sheet))
  }
}

pub fn read_registry(folder: Str) -> Sheets {
  Sheets.filled_by(sheet => read_file("{folder}/{sheet.file_name()}") else panic("it's missing"))
}

// Runs a command that has to succeed, and returns what it printed.
pub fn output_of(arguments: Str) -> Text {
  result = run_command(arguments)
  expect (result.exit_code, result.stderr) == (0, "")
  result.stdout
}

// Runs a command that has to fail, and returns its message.
pub fn refusal_of(arguments: Str) -> Text {
  result = run_command(arguments)
  expect (result.exit_code, result.stdout) == (1, "")
  result.stderr.trim_prefix("keeper: ").trim()
}

pub fn is_listed(number: Int) -> Bool { output_of("list vault").contains("Generation {number}:") }

// The lines of `list`, without the times.
pub fn listing(folder: Str = "vault") -> List<Text> {
  output_of("list {folder}").lines().map(line => "{line.cut_text(": taken ").0}")
}

// Restores a generation from a vault or a mirror, and leaves no folder behind.
pub fn restored(number: Int, from: Str = "vault") -> Sheets {
  expect output_of("restore {from} {number} scratch").starts_with("Restored generation {number}")
  files = read_registry("scratch")
  remove_tree("scratch")
  files
}

// Runs a command that has to end with an unfinished receipt, and returns the lines about progress.
pub fn progress_of(arguments: Str) -> List<Text> {
  result = run_command(arguments)
  expect result.exit_code == 3 and result.stdout.contains(": NOT FINISHED\n")
  lines = result.stdout.lines().map(line => "{line.trim()}")
  lines[(lines.find_where(line => line.starts_with("finished")) else panic("it has that line"))..]
}

// Returns the first line of each receipt.
pub fn verdicts_in(output: Str) -> List<Text> {
  output.lines()
    .filter(line => line.ends_with(": FINAL RECEIPT") or line.ends_with(": NOT FINISHED"))
    .map(line => "{line}")
}

pub fn without_times_of_day(output: Str) -> List<Text> {
  output.lines().map(line => if line.ends_with("Z") { "{line.cut_last('T').0}" } else { "{line}" })
}

// Ann is the only one who chose teal, or was tested on that day.
const traces_of_ann: [Str] = ["Ann", "teal", "2025-11-03"]

// This also counts what a power cut would bring back.
pub fn is_ann_on_disk() -> Bool {
  traces_of_ann.any(word => scenarios.count_files_containing(word) > 0)
}

pub fn remove_tree(folder: Str) {
  scenarios.main_host().run_function(() => io.remove_tree("./{folder}") catch e { panic("{e}") })
}

// As when a disk is taken away, or brought back.
pub fn move_folder(from: Str, to: Str) {
  scenarios.main_host().run_function(() => io.rename("./{from}", "./{to}") catch e { panic("{e}") })
}

pub fn make_folder(name: Str) {
  scenarios.main_host().run_function(() => io.make_folders("./{name}") catch e { panic("{e}") })
}

// Every file whose path begins like this, with its contents.
pub fn files_in(prefix: Str) -> Map<Text, List<u8>> {
  var files = scenarios.main_host().edit_disk(disk => copy disk.files)
  files.retain((path, _) => path.starts_with(prefix))
  files
}

// Like `refusal_of`, and no file may change.
pub fn clean_refusal_of(arguments: Str) -> Text {
  earlier = files_in("")
  message = refusal_of(arguments)
  expect not earlier.is_empty() and files_in("") == earlier
  message
}

pub fn file_in(folder: Str, number: Int) -> Text { "{folder}/{number.zero_pad(6)}.generation" }

pub fn bytes_of(path: Str) -> List<u8> { read_file_bytes(path) else panic("{path} is missing") }

pub fn make_hard_link(existing: Path, new: Path) {
  scenarios.main_host().run_function(() => {
    file_details.make_hard_link(existing, new) catch e { panic("{e}") }
  })
}

pub fn set_mode(path: Path, mode: u32) {
  scenarios.main_host().run_function(() => file_details.chmod(path, mode) catch e { panic("{e}") })
}

pub fn make_symlink(target: Path, at: Path) {
  scenarios.main_host().run_function(() => {
    file_details.make_symlink(target, at) catch e { panic("{e}") }
  })
}

pub fn shows_ann(files: Sheets) -> Bool {
  Sheet.all.any(sheet => traces_of_ann.any(word => files.text_of(sheet).contains(word)))
}

pub fn expect_only_ann_is_gone() {
  (january, june) = (restored(1), restored(2))
  expect not shows_ann(january) and not shows_ann(june)
  expect january.answers.lines()[1..] == ["V8,A,red,2025-12-09"]
  expect june.answers.lines()[1..] == ["V8,A,red,2025-12-09", "V7,A,red,2026-05-21"]
}

// With no expected output, the command has to be refused, and leave the ledger as it was.
pub fn expect_answer(command: Str, expected: Text?) {
  earlier_ledger = read_file_bytes("vault/ledger")
  if expected is some(output) {
    expect output_of(command) == output
  } else {
    _ = refusal_of(command)
    expect read_file_bytes("vault/ledger") == earlier_ledger
  }
}

pub const how_to_correct = "If the registry is right, correct who is who with join or separate"

// Tries the file both missing and damaged.
pub fn spoil(path: Str) {
  if each(false, true) { remove_file(path) } else { write_file(path, "rot") }
}

// Gives a notice that mustn't be acknowledged, and returns the mirrors that it's waiting for.
pub fn awaited_by(withdraw: Str) -> Text {
  result = run_command("{withdraw} --no-sweep")
  expect result.exit_code == 3
  (_, awaited) = result.stdout.cut_text(" is saved, but not acknowledged until it reaches ")
  (awaited else panic("it printed {result.stdout}")).trim_suffix(".\n")
}

// Returns the receipts' lines about mirrors, without any time of day, and checks the verdict.
pub fn mirror_lines(command: Str, is_final: Bool) -> List<Text> {
  result = run_command(command)
  expect result.exit_code == if is_final { 0 } else { 3 }
  expect result.stdout.contains(": NOT FINISHED\n") != is_final
  expect not result.stdout.contains("up to date")
  without_times_of_day(result.stdout)
    .filter_map(line => { line.strip_prefix("  mirror ").map(rest => "{rest}") })
}
