// Writes the same rows in the many ways that CSV allows, to test that a scrub keeps every byte that
// it has no reason to change.

pub table Note | text: Str {
  empty        | ""
  spaced       | " é "
  like_an_id   | "a"
  like_a_row   | "x\na,A,red"
  punctuated   | "\"=1+1\",\r\n"
  marked       | "\u{feff}"
}

pub table Ending | text: Str {
  lf             | "\n"
  cr_lf          | "\r\n"
  blank_line     | "\n\r\n"
}

pub data RowStyle { is_quoted: Bool, note: Note, ending: Ending }

// A file's rows take these styles in turn.
pub data Layout { has_mark: Bool, starts_blank: Bool, is_reversed: Bool, styles: [RowStyle; 3] }

// `cells` is the header or a row. A row that's removed leaves only the blank line that followed it.
pub data Row { cells: List<Text>, is_removed: Bool = false }

// Adds a column of notes, except to the totals, which can't have one.
pub fn Layout.write(self, rows: [Row], has_notes: Bool = true) -> Text {
  var text = ""
  if @has_mark { text += "\u{feff}" }
  if @starts_blank { text += "\n" }

  for at, row in rows {
    style = @styles[at % 3]
    if row.is_removed {
      if style.ending is :blank_line { text += "\r\n" }
      continue
    }

    var cells = copy row.cells
    if has_notes {
      cells.push(if at == 0 { "note" } else { style.note.text })
    }

    if @is_reversed { cells.reverse() }
    text += cells.map(cell => style.write(cell)).join(",") + style.ending.text
  }

  text
}

fn RowStyle.write(self, cell: Str) -> Text {
  needs_quotes = cell.contains(",") or cell.contains("\n")
  if @is_quoted or needs_quotes { "\"{cell.replace("\"", "\"\"")}\"" } else { cell }
}
