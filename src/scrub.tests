import ./layout { Layout, Row }
import ./model { Color, Id }
import ./samples { badge_of, demo, june_with_links }

fn ann() -> Set<Badge> { Set.of([badge_of("V7", "2024-03-01")]) }

test "Ann is found by her former identifier, and Cleo, who has it now, stays" {
  scrubbed = scrub(demo("june"), ann(), People())
  expect scrubbed.removed_count == 1
  expect scrubbed.sheets == Sheets {
    volunteers: "id,issued,name\nV8,2024-04-12,Ben Okafor\nV7,2026-05-20,Cleo Marsh\n",
    former_ids: "volunteer,former_id,issued\n",
    answers: "volunteer,stimulus,color,tested\nV8,A,red,2025-12-09\nV7,A,red,2026-05-21\n",
    families: "family,parent,child,note\nF1,,V8,\"same house, different colors\"\n",
    totals: """
      measure,stimulus,color,count
      volunteers,,,2
      families,,,1
      answers,,,2
      answers,A,red,2

      """,
  }
}

test "a known volunteer who carries a withdrawn link loses that row, and nothing else" {
  var people = People(), original = june_with_links("V7,V7,2024-03-01\r\n\"V7\",T1,2025-01-01\n")
  original.totals += "answers,A,gold,0\n"
  people.learn(june_with_links("").parse().histories())

  scrubbed = scrub(original, ann(), people)
  expect scrubbed.is_changed and scrubbed.removed_count == 0
  expect scrubbed.sheets
    == Sheets { ..original, former_ids: "volunteer,former_id,issued\n\"V7\",T1,2025-01-01\n" }
}

test "a second scrub changes nothing" {
  once = scrub(demo(each("january", "june")), ann(), People()).sheets
  twice = scrub(once, ann(), People())
  expect twice.removed_count == 0 and not twice.is_changed and twice.sheets == once
}

test "quotes, blank lines, CR LF, a byte-order mark and look-alike cells are kept" {
  original = Sheets {
    volunteers: "\u{feff}issued,id\r\n2024-03-01,\"V7\"\r\n\r\n2024-04-12,\"V8\"",
    former_ids: "volunteer,former_id,issued",
    answers: "color,volunteer,stimulus\n\"red\nV7,x\",V8,V7\n\n\"\",V8,é\n\"a\nb\",V7,A",
    families: "family,a,b,note\nV7,V7,V8,V7\nF2,V7,V7,hers alone\n",
    totals: "count,measure,stimulus,color\n\"3\",answers,,\n01,answers,V7,\n",
  }

  expect scrub(original, ann(), People()).sheets == Sheets {
    volunteers: "\u{feff}issued,id\r\n\r\n2024-04-12,\"V8\"",
    former_ids: "volunteer,former_id,issued",
    // It had no final line break.
    answers: "color,volunteer,stimulus\n\"red\nV7,x\",V8,V7\n\n\"\",V8,é",
    families: "family,a,b,note\nV7,,V8,V7\n",
    totals: "count,measure,stimulus,color\n\"2\",answers,,\n01,answers,V7,\n",
  }
}

table Damage      | text: Str {
  nothing         | ""
  comma           | ","
  quotes          | "\"\""
  quote           | "\""
  line_feed       | "\n"
  carriage_return | "\r"
  mark            | "\u{feff}"
}

test "a damaged registry is refused or scrubbed, with no panic" (
  damaged: sheets.Sheet,
  position: u8,
  removes: Bool,
  damage: Damage,
) {
  june = demo("june")
  edited = Sheets.filled_by(sheet => {
    text = june.text_of(sheet)
    if sheet != damaged { return text }
    at = Int(position) % text.size
    "{text[..at]}{damage.text}{text[if removes { at + 1 } else { at }..]}"
  })

  scrubbed = scrub(edited, ann(), People()) catch _ { return }
  expect scrubbed.sheets.parse().holders_of(ann(), People()).is_empty()
}

data Study { answers: List<(Id, Color)>, families: List<(Id?, Id?)>, layout: Layout }

// Writes the files as they should be once these volunteers have gone. Everybody used to have the
// identifier that the next volunteer has now.
fn Study.files(self, gone: [Id]) -> Sheets {
  var volunteers: List<Row> = [Row { cells: ["id", "issued"] }]
  var former_ids: List<Row> = [Row { cells: ["volunteer", "former_id", "issued"] }]
  for id in Id.all {
    is_removed = gone.has(id)
    volunteers.push(Row { cells: [id.name, "2026-01-01"], is_removed })
    former_ids.push(Row { cells: [id.name, former_id_of(id), "2024-01-01"], is_removed })
  }

  var answers: List<Row> = [Row { cells: ["volunteer", "stimulus", "color"] }]
  for (id, color) in @answers {
    answers.push(Row { cells: [id.name, "A", color.name], is_removed: gone.has(id) })
  }

  var families: List<Row> = [Row { cells: ["family", "first", "second"] }]
  for at, (first, second) in @families {
    shown = [first, second].map(member => if member is some(id) and not gone.has(id) {
      "{id.name}"
    } else {
      ""
    })

    is_removed = shown == ["", ""] and (first is not none or second is not none)
    families.push(Row { cells: ["F{at}", shown[0], shown[1]], is_removed })
  }

  var totals: List<Row> = [
    Row { cells: ["measure", "stimulus", "color", "count"] },
    Row { cells: ["families", "", "", "{families.count(row => not row.is_removed) - 1}"] },
  ]
  for color in Color.all {
    count = @answers.count(((id, chosen)) => chosen == color and not gone.has(id))
    is_removed = count == 0 and not gone.is_empty()
    totals.push(Row { cells: ["answers", "", color.name, "{count}"], is_removed })
  }

  Sheets {
    volunteers: @layout.write(volunteers),
    former_ids: @layout.write(former_ids),
    answers: @layout.write(answers),
    families: @layout.write(families),
    totals: @layout.write(totals, has_notes: false),
  }
}

fn former_id_of(id: Id) -> Text { Id.all[(Int(id) + 1) % Id.all.size].name }

fn former_badges(ids: [Id]) -> Set<Badge> {
  Set.of(ids.map(id => badge_of(former_id_of(id), "2024-01-01")))
}

test "every other byte is kept, in one scrub or in two" (
  study: Study,
  first: List<Id>,
  then: List<Id>,
) {
  everybody = first + then
  expect scrub(study.files(gone: []), former_badges(everybody), People()).sheets
    == study.files(everybody)

  halfway = scrub(study.files(gone: []), former_badges(first), People()).sheets
  expect halfway == study.files(first)
  expect scrub(halfway, former_badges(everybody), People()).sheets == study.files(everybody)
}
