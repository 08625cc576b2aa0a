import ./samples { badge_of }

const ann_first = badge_of("V7", "2024-03-01")
const ann_second = badge_of("S41", "2026-02-15")
const ann_third = badge_of("T2", "2026-09-01")
const cleo = badge_of("V7", "2026-05-20")

fn People.linked_to(self, held: Badge) -> List<Badge> { @badges_of(Set.of([@owners[held]])).keys() }

test "identifiers are followed though each registry lists only the latest change" {
  var people = People()
  people.learn([[ann_first]])
  people.learn([[cleo], [ann_second, ann_first]])
  people.learn([[ann_third, ann_second], [cleo]])
  expect people.linked_to(each(ann_first, ann_third)) == [ann_first, ann_second, ann_third]
  expect people.linked_to(cleo) == [cleo]
  expect people.directory().issues_of("V7") == [ann_first, cleo]
}

test "a registry that was restored and then went another way is followed too" {
  var people = People()
  people.learn([[ann_second, ann_first]])
  people.learn([[ann_first]])
  people.learn([[ann_third, ann_first]])
  expect people.linked_to(ann_third) == [ann_second, ann_first, ann_third]
}

test "two people can't become one" {
  var people = People()
  people.learn([[ann_second], [cleo]])
  expect people.learn([[cleo, ann_second]]) fails :joins_two_people(_, _)
}

test "one person can't become two" {
  var people = People()
  expect people.learn([[ann_second, ann_first], [cleo, ann_first]]) fails :splits_one_person(_, _)

  people = People()
  people.learn([[ann_second, ann_first]])
  expect people.learn([[ann_second], [ann_first]]) fails :splits_one_person(_, _)
}
