// Helpers for tests that run the real main on a simulated machine.
import server/scenarios { run_command, write_file }
import ./samples { demo }
import ./sheets { Sheet, Sheets }

pub fn write_registry(folder: Str, files: Sheets) {
  for sheet in Sheet.all {
    write_file("{folder}/{sheet.file_name()}", files.text_of(sheet))
  }
}

// Runs a command that has to succeed, and returns what it printed.
pub fn output_of(arguments: Str) -> Text {
  result = run_command(arguments)
  expect (result.exit_code, result.stderr) == (0, "")
  result.stdout
}

// Runs a command that has to fail, and returns its message.
pub fn refusal_of(arguments: Str) -> Text {
  result = run_command(arguments)
  expect (result.exit_code, result.stdout) == (1, "")
  result.stderr.trim_prefix("keeper: ").trim()
}

// Makes `vault`, with January as generation 1 and June as generation 2.
pub fn make_demo_vault() {
  expect output_of("init vault") == ""
  for at, month in ["january", "june"] {
    write_registry(month, demo(month))
    expect output_of("backup vault {month}") == "Saved generation {at + 1}.\n"
  }
}
