// Takes withdrawn volunteers out of the CSV files, and leaves every other byte as it was.
import csv
import ./badge { Badge, History }
import ./cell_check
import ./people { People }
import ./registry { Measure, Registry }
import ./sheets { Sheets }

// Files that hold nobody who has withdrawn. Only `scrub` can make one.
pub type Scrubbed {
  pub readonly sheets: Sheets,
  pub readonly removed_count: Size,      // The rows that went from volunteers.csv.
  pub readonly departed: List<History>,  // The badges that the files gave for those volunteers.
  pub readonly is_changed: Bool,         // A wrong link can go though no volunteer does.
}

// Returns what a command adds to its report when it has left somebody out.
pub fn Scrubbed.remark(self) -> Text {
  if @removed_count == 0 { return "" }
  ", without {@removed_count.with_noun("withdrawn volunteer", "withdrawn volunteers")}"
}

// Fails if the files aren't a valid registry.
pub fn scrub(take original: Sheets, withdrawn: Set<Badge>, people: People) -> Scrubbed {
  claim succeeds == (original.parse() succeeds)

  // The files are untouched, or else they read as the registry without those volunteers.
  claim if original.parse() returns stored {
    holders = stored.holders_of(withdrawn, people)
    succeeds
      and result.removed_count == holders.size
      and result.is_changed == not stored.lists_none_of(withdrawn)
      and if result.is_changed {
        result.sheets.parse() == stored.after_withdrawal(holders, withdrawn)
          and cell_check.keeps_other_cells(original, result.sheets, holders, withdrawn)
      } else {
        result.sheets == original
      }
  }

  // No withdrawn badge is left in them, and no row that's left can be a withdrawn volunteer's.
  claim if succeeds { result.sheets.parse().lists_none_of(withdrawn) }
  claim if original.parse() returns stored {
    succeeds and result.sheets.parse().mentions_none_of(stored.holders_of(withdrawn, people))
  }

  // Nobody appears who wasn't there, and nobody else loses an answer.
  claim if original.parse() returns stored {
    succeeds and every held: Badge {
      if result.sheets.parse().lists(held) { stored.lists(held) }
    }
  }

  claim if original.parse() returns stored {
    succeeds and every volunteer in stored.volunteers {
      stored.is_holder(volunteer, withdrawn, people)
        or result.sheets.parse().keeps_rows_of(volunteer, stored)
    }
  }

  was = original.parse()
  leaving = was.holders_of(withdrawn, people)
  if not was.lists_any_of(withdrawn) {
    return Scrubbed { sheets: original, removed_count: 0, departed: [], is_changed: false }
  }

  left = was.after_withdrawal(leaving, withdrawn)
  proof registry.no_withdrawn_badge_remains(was, withdrawn, people)
  proof registry.bystanders_keep_rows(was, withdrawn, people)
  edited = Sheets {
    volunteers: without_rows(original.volunteers, at => leaving.has(was.volunteers[at].id)),
    former_ids: without_rows(original.former_ids, at => {
      leaving.has(was.former_ids[at].volunteer) or withdrawn.has(was.former_ids[at].badge)
    }),
    answers: without_rows(original.answers, at => leaving.has(was.answers[at].volunteer)),
    families: with_members_blanked(original.families, was, leaving),
    totals: with_totals_corrected(original.totals, was, left),
  }

  // The proofs are about `left`, so the text is used only if it says exactly that.
  read_back = edited.parse() catch e { panic("the edited files can't be read: {e}") }
  if read_back != left { panic("the edited files don't match the withdrawal") }
  if not cell_check.keeps_other_cells(original, edited, leaving, withdrawn) {
    panic("the edited files have lost or changed somebody else's cells")
  }

  departed = was.histories()
    .filter(badges => leaving.has(badges[0].id))
    .map(badges => people.without_wrong_links(badges))
  Scrubbed { sheets: edited, removed_count: leaving.size, departed, is_changed: true }
}

fn without_rows(text: Str, is_removed: fn(Int) -> Bool) -> Text {
  edit_rows(text, (at, row) => if is_removed(at) { [:remove(row.row_number)] } else { [] })
}

fn with_members_blanked(text: Str, was: Registry, leaving: Set<Text>) -> Text {
  edit_rows(text, (at, row) => {
    if was.families[at].without(leaving) is none { return [:remove(row.row_number)] }
    var blanks = List<csv.Change>()
    for column, name in row.names {
      if sheets.is_member_column(name) and leaving.has(row.row[column]) {
        blanks.push(:set(row.row_number, column, ""))
      }
    }

    blanks
  })
}

fn with_totals_corrected(text: Str, was: Registry, left: Registry) -> Text {
  counts: Map<Measure, Int> = Map.of(left.totals, total => (total.measure, total.count))
  edit_rows(text, (at, row) => {
    count = counts.get(was.totals[at].measure) else return [:remove(row.row_number)]
    if count == was.totals[at].count { return [] }
    column = row.names.find("count") else panic("the header was checked")
    [:set(row.row_number, column, "{count}")]
  })
}

// Asks for the changes to each row, given its position among the rows, and makes them.
fn edit_rows(text: Str, changes_for: fn(Int, csv.Reader) -> List<csv.Change>) -> Text {
  {
    var reader = csv.named_reader(text, ','), changes = List<csv.Change>(), at = 0
    while reader.next() {
      changes.append(changes_for(at, reader))
      at += 1
    }

    csv.with_changes(text, csv.Writer.for_programs(','), changes)
  } catch e {
    panic("a file that was parsed can't be edited: {e}")
  }
}
