fn badge_at(id: Str, second: u8) -> Badge { Badge { id, issued: Moment.from_seconds(second) } }

fn answers_total(stimulus: Str, color: Str, count: Int) -> Total {
  Total { measure: :answers(Selection { stimulus, color }), count }
}

// V2 used to be V1, and somebody else is V1 now.
fn sample() -> Registry {
  Registry {
    volunteers: [badge_at("V2", 2), badge_at("V1", 3)],
    former_ids: [FormerId { volunteer: "V2", badge: badge_at("V1", 1) }],
    answers: [
      Answer { volunteer: "V2", stimulus: "A", color: "teal" },
      Answer { volunteer: "V1", stimulus: "A", color: "red" },
      Answer { volunteer: "V2", stimulus: "B", color: "red" },
      Answer { volunteer: "V1", stimulus: "B", color: "" },
    ],
    families: [Family { members: ["V2", "V1"] }, Family { members: [none, "V2"] }],
    totals: [
      Total { measure: :volunteers, count: 2 },
      Total { measure: :families, count: 2 },
      answers_total("", "", 4),
      answers_total("A", "teal", 1),
      answers_total("", "red", 2),
      answers_total("B", "", 2),
    ],
  }
}

expect sample().recounted_totals() == sample().totals
expect sample().histories() == [[badge_at("V2", 2), badge_at("V1", 1)], [badge_at("V1", 3)]]

test "a badge leads to the volunteer who had it, and not to the identifier's next holder" {
  expect sample().holders_of(Set.of([badge_at("V1", 1)]), People()).keys() == ["V2"]
  expect sample().holders_of(Set.of([badge_at("V1", 3)]), People()).keys() == ["V1"]
  expect sample().holders_of(Set.of([badge_at("V1", 2)]), People()).is_empty()
}

test "a link isn't followed to a volunteer who's known to be somebody else" {
  var people = People()
  people.learn([[badge_at("V2", 2)], [badge_at("V1", 1)]])
  expect sample().holders_of(Set.of([badge_at("V1", 1)]), people).is_empty()
}

test "a withdrawal removes rows, blanks references and corrects totals" {
  expect sample().without(Set.of<Text>(["V2"])) == Registry {
    volunteers: [badge_at("V1", 3)],
    former_ids: [],
    answers: [
      Answer { volunteer: "V1", stimulus: "A", color: "red" },
      Answer { volunteer: "V1", stimulus: "B", color: "" },
    ],
    families: [Family { members: [none, "V1"] }],
    totals: [
      Total { measure: :volunteers, count: 1 },
      Total { measure: :families, count: 1 },
      answers_total("", "", 2),
      answers_total("", "red", 1),
      answers_total("B", "", 1),
    ],
  }
}

test "when everybody has left, the overall totals stay, at zero" {
  expect sample().without(Set.of<Text>(["V1", "V2"])).totals == [
    Total { measure: :volunteers, count: 0 },
    Total { measure: :families, count: 0 },
    answers_total("", "", 0),
  ]
}

test "a family record that never named anybody stays" {
  nobody = Family { members: [none, none] }
  expect nobody.without(Set.of<Text>(["V1"])) == nobody
}

test "the family records that stay are in order, and none is doubled" {
  registry = Registry {
    ..sample(),
    families: [
      Family { members: [none, "V1"] },
      Family { members: ["V2", "V2"] },
      Family { members: [none, none] },
      Family { members: ["V1", "V2"] },
      Family { members: [none, "V1"] },
    ],
  }

  expect registry.without(Set.of<Text>(["V2"])).families.map(family => family.members)
    == [[none, "V1"], [none, none], ["V1", none], [none, "V1"]]
}
