import ./samples { badge_of, demo }

test "the five files are read" {
  parsed = demo("june").parse()
  expect parsed.volunteers.map(volunteer => volunteer.id) == ["S41", "V8", "V7"]
  expect parsed.former_ids == [FormerId { volunteer: "S41", badge: badge_of("V7", "2024-03-01") }]
  expect parsed.answers[3] == Answer { volunteer: "V7", stimulus: "A", color: "red" }
  expect parsed.families == [Family { members: ["S41", "V8"] }]
  expect parsed.totals.map(total => total.count) == [3, 1, 4, 2, 1]
}

// Makes one replacement in June's registry, and returns why it's then refused.
fn refusal(changed: Sheet, from: Str, to: Str) -> Text {
  june = demo("june")
  edited = Sheets.filled_by(sheet => {
    if sheet == changed { june.text_of(sheet).replace(from, to) } else { june.text_of(sheet) }
  })

  _ = edited.parse() catch e { return e.message.trim_prefix("{changed.file_name()}: ") }
  "accepted"
}

test "a row whose owner can't be traced is refused" {
  expect refusal(:answers, "V8", "v8") == "line 4: volunteer isn't an id in volunteers.csv"
  expect refusal(:answers, "V8", "") == "line 4: volunteer isn't an id in volunteers.csv"
  expect refusal(:former_ids, "S41", "S4") == "line 2: volunteer isn't an id in volunteers.csv"
  expect refusal(:families, "V8", "V8;V7") == "line 2: child isn't an id in volunteers.csv"
  expect refusal(:families, "note", "aunt") == "line 2: aunt isn't an id in volunteers.csv"
  expect refusal(:volunteers, "V8", "S41") == "line 3: an earlier row has the same id"
  expect refusal(:volunteers, "V8", "") == "line 3: the identifier is blank"
  expect refusal(:former_ids, "V7", " V7") == "line 2: the identifier has spaces around it"
  expect refusal(:former_ids, "2024-03-01", "1/3/24").starts_with("line 2: issued has to be like")
}

test "a total that's wrong, or that couldn't be corrected, is refused" {
  expect refusal(:totals, "red,2", "red,3") == "total number 4 is 3, but there are 2"
  expect refusal(:totals, "red,2", "red,two") == "line 5: count isn't a whole number"
  expect refusal(:totals, "families", "twins").starts_with("line 3: measure has to be")
  expect refusal(:totals, "families,", "families,A").starts_with("line 3: only a total of answers")
  expect refusal(:totals, "\n", ",percent\n").starts_with("line 2: there's an extra column")
}

test "malformed CSV is refused" {
  expect refusal(:answers, "color", "colour") == "there's no column named color"
  expect refusal(:families, "child", "") == "a column has no name"
  expect refusal(:answers, "V8,", "V8,,")
    == "a row has a different number of cells than the header, on line 4"
}
