import ./samples { badge_of }
import ./sheets { Sheet }

fn original() -> Sheets {
  Sheets {
    volunteers: "id,issued,name\nV1,2024-01-01,Ann\nV2,2024-01-02,Ben\n",
    former_ids: "volunteer,former_id,issued,why\nV1,V2,2023-01-01,lost\nV2,V1,2023-01-02,moved\n",
    answers: "volunteer,stimulus,color,tested\nV2,A,red,May\nV1,A,red,June\nV2,A,red,July\n",
    families: "family,a,b,note\nF1,V1,V2,twins\nF2,V1,,hers\nF3,,V2,V1\nF4,,,empty\n",
    totals: "",
  }
}

fn without_ann() -> Sheets {
  Sheets {
    volunteers: "id,issued,name\nV2,2024-01-02,Ben\n",
    former_ids: "volunteer,former_id,issued,why\nV2,V1,2023-01-02,moved\n",
    answers: "volunteer,stimulus,color,tested\nV2,A,red,May\nV2,A,red,July\n",
    families: "family,a,b,note\nF1,,V2,twins\nF3,,V2,V1\nF4,,,empty\n",
    totals: "",
  }
}

// Makes one replacement in the right files, and checks the result.
fn passes_with(changed: Sheet, from: Str, to: Str) -> Bool {
  right = without_ann()
  edited = Sheets.filled_by(sheet => {
    if sheet == changed { right.text_of(sheet).replace(from, to) } else { right.text_of(sheet) }
  })

  keeps_other_cells(original(), edited, Set.of<Text>(["V1"]), Set())
}

expect keeps_other_cells(original(), without_ann(), Set.of<Text>(["V1"]), Set())

test "a change to a cell that isn't parsed is caught" {
  expect not passes_with(:volunteers, "Ben", "Ann")
  expect not passes_with(:volunteers, "name", "surname")
  expect not passes_with(:former_ids, "moved", "")
  expect not passes_with(:answers, "July", "June")
  expect not passes_with(:families, "twins", "")
  expect not passes_with(:families, "F1", "F2")
  expect not passes_with(:families, "F3,,V2,V1", "F3,,V2,")
}

test "a row that's lost, moved, doubled or left behind is caught" {
  expect not passes_with(:answers, "V2,A,red,July\n", "")
  expect not passes_with(:answers, "May\nV2,A,red,July", "July\nV2,A,red,May")
  expect not passes_with(:answers, "July\n", "July\nV2,A,red,July\n")
  expect not passes_with(:answers, "July\n", "July\n\"")
  expect not passes_with(:families, "F4,,,empty\n", "")
  expect not passes_with(:families, "F1,,", "F1,V1,")
  expect not passes_with(:families, "F3", "F2,,,hers\nF3")
}

test "a withdrawn link has to go, and no other" {
  unlinked = Sheets { ..original(), former_ids: without_ann().former_ids }
  (first, second) = (Set.of([badge_of("V2", "2023-01-01")]), Set.of([badge_of("V1", "2023-01-02")]))
  expect keeps_other_cells(original(), unlinked, Set(), first)
  expect not keeps_other_cells(original(), original(), Set(), first)
  expect not keeps_other_cells(original(), unlinked, Set(), each(second, Set<Badge>()))
}
