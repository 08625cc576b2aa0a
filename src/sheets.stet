// The registry's five CSV files. Reading is strict, because a row that can't be traced to its owner
// today couldn't be withdrawn later.
import csv
import ./badge { Badge }
import ./problem { Problem }
import ./registry { Answer, Family, FormerId, Measure, Registry, Selection, Total }

pub type Sheet = volunteers | former_ids | answers | families | totals

pub fn Sheet.file_name(self) -> Text { "{@name}.csv" }

// The files, exactly as they were written.
pub data Sheets { volunteers: Text, former_ids: Text, answers: Text, families: Text, totals: Text }

pub fn Sheets.filled_by<E>(text_of: fn(Sheet) -> Text fails E) -> Sheets {
  Sheets {
    volunteers: text_of(:volunteers),
    former_ids: text_of(:former_ids),
    answers: text_of(:answers),
    families: text_of(:families),
    totals: text_of(:totals),
  }
}

pub fn Sheets.text_of(self, sheet: Sheet) -> Str {
  match sheet {
    :volunteers => @volunteers
    :former_ids => @former_ids
    :answers => @answers
    :families => @families
    :totals => @totals
  }
}

pub fn Sheets.parse(self) -> Registry {
  claim if succeeds { result.is_traceable() }
  claim if succeeds { result.has_right_totals() }

  (volunteers, ids) = @read_volunteers()
  parsed = Registry {
    volunteers,
    former_ids: @read_former_ids(ids),
    answers: @read_answers(ids),
    families: @read_families(ids),
    totals: @read_totals(),
  }

  check_totals(parsed)
  parsed
}

// Also returns their identifiers.
fn Sheets.read_volunteers(self) -> (List<Badge>, Set<Text>) {
  claim if succeeds { registry.have_distinct_ids(result.0) }
  claim if succeeds {
    every id in result.1 {
      any volunteer in result.0 { volunteer.id == id }
    }
  }

  var volunteers = List<Badge>(), ids = Set<Text>()
  @for_each_row(:volunteers, ["id", "issued"], row => {
    invariant registry.have_distinct_ids(volunteers)
    invariant every volunteer in volunteers { ids.has(volunteer.id) }
    invariant every id in ids {
      any volunteer in volunteers { volunteer.id == id }
    }

    volunteer = badge.parse(cell(row, "id"), cell(row, "issued"))
    if not ids.add(volunteer.id) { fail Problem("an earlier row has the same id") }
    volunteers.push(volunteer)
  })

  (volunteers, ids)
}

fn Sheets.read_former_ids(self, ids: Set<Text>) -> List<FormerId> {
  claim if succeeds {
    every former in result { ids.has(former.volunteer) }
  }

  var former_ids = List<FormerId>()
  @for_each_row(:former_ids, ["volunteer", "former_id", "issued"], row => former_ids.push(FormerId {
    volunteer: read_reference(row, "volunteer", ids),
    badge: badge.parse(cell(row, "former_id"), cell(row, "issued")),
  }))

  former_ids
}

fn Sheets.read_answers(self, ids: Set<Text>) -> List<Answer> {
  claim if succeeds {
    every answer in result { ids.has(answer.volunteer) }
  }

  var answers = List<Answer>()
  @for_each_row(:answers, ["volunteer", "stimulus", "color"], row => answers.push(Answer {
    volunteer: read_reference(row, "volunteer", ids),
    stimulus: cell(row, "stimulus"),
    color: cell(row, "color"),
  }))

  answers
}

fn Sheets.read_families(self, ids: Set<Text>) -> List<Family> {
  claim if succeeds {
    every family in result { family.refers_within(ids) }
  }

  var families = List<Family>()
  @for_each_row(:families, ["family"], row => families.push(read_family(row, ids)))
  families
}

fn Sheets.read_totals(self) -> List<Total> {
  var totals = List<Total>()
  @for_each_row(:totals, total_columns, row => totals.push(read_total(row)))
  totals
}

fn Sheets.for_each_row(self, sheet: Sheet, columns: [Str], read_row: fn(csv.Reader) fails Problem) {
  {
    var reader = csv.named_reader(@text_of(sheet), ',')
    check_header(reader.names, columns)
    while reader.next() {
      read_row(reader) catch e { fail Problem("line {reader.line}: {e}") }
    }
  } catch e {
    fail Problem("{sheet.file_name()}: {e}")
  }
}

fn check_header(names: [Text], required: [Str]) {
  if names.has("") { fail Problem("a column has no name") }
  for column in required {
    if not names.has(column) { fail Problem("there's no column named {column}") }
  }
}

fn cell(row: csv.Reader, column: Str) -> Str {
  row.get(column) else panic("the header was checked")
}

fn read_reference(row: csv.Reader, column: Str, ids: Set<Text>) -> Text {
  id = cell(row, column)
  if not ids.has(id) { fail Problem("{column} isn't an id in volunteers.csv") }
  id
}

// A column of families.csv that we've never heard of counts as a reference. If it isn't one, the
// backup is refused, whereas the opposite guess would quietly leave a volunteer in the file.
pub fn is_member_column(name: Str) -> Bool { name != "family" and not name.starts_with("note") }

fn read_family(row: csv.Reader, ids: Set<Text>) -> Family {
  claim if succeeds { result.refers_within(ids) }

  var members = List<Text?>()
  for column in row.names {
    if not is_member_column(column) { continue }
    members.push(if cell(row, column) == "" { none } else { read_reference(row, column, ids) })
  }

  Family { members }
}

const total_columns: [Str] = ["measure", "stimulus", "color", "count"]

fn read_total(row: csv.Reader) -> Total {
  if row.names.size > total_columns.size {
    fail Problem("there's an extra column, which a withdrawal couldn't correct")
  }

  selection = Selection { stimulus: cell(row, "stimulus"), color: cell(row, "color") }
  measure: Measure = match cell(row, "measure") {
    "answers" => :answers(selection)
    "volunteers" => :volunteers
    "families" => :families
    else => fail Problem("measure has to be volunteers, families or answers")
  }

  if measure is not :answers(_) and selection != Selection {} {
    fail Problem("only a total of answers can have a stimulus or a color")
  }

  count = cell(row, "count").to_int() else fail Problem("count isn't a whole number")
  Total { measure, count }
}

// A stale total could still count the answers of somebody whose rows have gone.
fn check_totals(parsed: Registry) {
  for at, right in parsed.recounted_totals() {
    stored = parsed.totals[at].count
    if stored != right.count {
      fail Problem("totals.csv: total number {at + 1} is {stored}, but there are {right.count}")
    }
  }
}
