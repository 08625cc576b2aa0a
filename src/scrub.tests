import ./samples { badge_of, demo }

fn ann() -> Set<Badge> { Set.of([badge_of("V7", "2024-03-01")]) }

test "Ann is found by her former identifier, and Cleo, who has it now, stays" {
  scrubbed = scrub(demo("june"), ann())
  expect scrubbed.removed_count == 1
  expect scrubbed.sheets == Sheets {
    volunteers: "id,issued,name\nV8,2024-04-12,Ben Okafor\nV7,2026-05-20,Cleo Marsh\n",
    former_ids: "volunteer,former_id,issued\n",
    answers: "volunteer,stimulus,color,tested\nV8,A,red,2025-12-09\nV7,A,red,2026-05-21\n",
    families: "family,parent,child,note\nF1,,V8,\"same house, different colors\"\n",
    totals: """
      measure,stimulus,color,count
      volunteers,,,2
      families,,,1
      answers,,,2
      answers,A,red,2

      """,
  }
}

test "a second scrub changes nothing" {
  once = scrub(demo(each("january", "june")), ann()).sheets
  twice = scrub(once, ann())
  expect twice.removed_count == 0 and twice.sheets == once
}

test "quotes, blank lines, CR LF, a byte-order mark and look-alike cells are kept" {
  original = Sheets {
    volunteers: "\u{feff}issued,id\r\n2024-03-01,\"V7\"\r\n\r\n2024-04-12,\"V8\"",
    former_ids: "volunteer,former_id,issued",
    answers: "color,volunteer,stimulus\n\"red\nV7,x\",V8,V7\n\n\"\",V8,é\n\"a\nb\",V7,A",
    families: "family,a,b,note\nV7,V7,V8,V7\nF2,V7,V7,hers alone\n",
    totals: "count,measure,stimulus,color\n\"3\",answers,,\n01,answers,V7,\n",
  }

  expect scrub(original, ann()).sheets == Sheets {
    volunteers: "\u{feff}issued,id\r\n\r\n2024-04-12,\"V8\"",
    former_ids: "volunteer,former_id,issued",
    // It had no final line break.
    answers: "color,volunteer,stimulus\n\"red\nV7,x\",V8,V7\n\n\"\",V8,é",
    families: "family,a,b,note\nV7,,V8,V7\n",
    totals: "count,measure,stimulus,color\n\"2\",answers,,\n01,answers,V7,\n",
  }
}

table Damage      | text: Str {
  nothing         | ""
  comma           | ","
  quotes          | "\"\""
  quote           | "\""
  line_feed       | "\n"
  carriage_return | "\r"
  mark            | "\u{feff}"
}

test "a damaged registry is refused or scrubbed, with no panic" (
  damaged: sheets.Sheet,
  position: u8,
  removes: Bool,
  damage: Damage,
) {
  june = demo("june")
  edited = Sheets.filled_by(sheet => {
    text = june.text_of(sheet)
    if sheet != damaged { return text }
    at = Int(position) % text.size
    "{text[..at]}{damage.text}{text[if removes { at + 1 } else { at }..]}"
  })

  scrubbed = scrub(edited, ann()) catch _ { return }
  expect scrubbed.sheets.parse().holders_of(ann()).is_empty()
}
