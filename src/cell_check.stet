// Checks rewritten files against the originals, cell by cell. It covers what a Registry leaves out,
// such as names, test dates and notes. It works from the text alone, so that it doesn't share the
// mistakes of the code that made the edits.
import csv
import ./badge { Badge }
import ./sheets { Sheets }

// totals.csv isn't compared, since a Registry has all of its columns.
pub fn keeps_other_cells(
  original: Sheets,
  edited: Sheets,
  leaving: Set<Text>,
  withdrawn: Set<Badge>,
) -> Bool {
  keeps_cells(original.volunteers, edited.volunteers, leaving, name => name == "id")
    and keeps_cells(original.former_ids, edited.former_ids, leaving, is_volunteer_column, withdrawn)
    and keeps_cells(original.answers, edited.answers, leaving, is_volunteer_column)
    and keeps_cells(original.families, edited.families, leaving, sheets.is_member_column)
}

fn is_volunteer_column(name: Str) -> Bool { name == "volunteer" }

fn links_to(row: csv.Reader, badges: Set<Badge>) -> Bool {
  (some(id), some(issued)) = (row.get("former_id"), row.get("issued")) else return false
  badges.has(badge.parse(id, issued)) catch _ { false }
}

// A row that names only those who are leaving has to be gone, and so does a link to a badge in
// `unlinked`. Each other row has to be there, in order, with their identifiers blank and nothing
// else changed.
fn keeps_cells(
  original: Str,
  edited: Str,
  leaving: Set<Text>,
  holds_id: fn(Str) -> Bool,
  unlinked: Set<Badge> = Set(),
) -> Bool {
  {
    var was = csv.named_reader(original, ','), now = csv.named_reader(edited, ',')
    if now.names != was.names { return false }
    id_columns = List.filled_by(was.names.size, at => at).filter(at => holds_id(was.names[at]))

    while was.next() {
      if not unlinked.is_empty() and links_to(was, unlinked) { continue }
      if id_columns.any(at => leaving.has(was.row[at])) {
        var blanked = copy was.row
        for at in id_columns {
          if leaving.has(blanked[at]) { blanked[at] = "" }
        }

        if id_columns.all(at => blanked[at] == "") { continue }
        if not now.next() or now.row != blanked { return false }
      } else if not now.next() or now.row != was.row {
        return false
      }
    }

    not now.next()
  } catch _ {
    false
  }
}
