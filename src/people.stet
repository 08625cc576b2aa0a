// Which badges belong to the same person. Each backup adds to it, so a chain of identifiers can be
// followed even if the registry forgets its older links, or is restored to an earlier state. Only
// the operator's corrections move a badge from one person to another.
import bytes { Bytes }
import ./badge { Badge, History }

// A number that's never given to anybody else.
pub type Person = Int

pub type People {
  pub readonly owners: Map<Badge, Person> = Map(),
  pub readonly next_person: Person = 0,
}
  claim every _, person in @owners { person < @next_person }

pub People is Bytes

// A registry that contradicts itself or an earlier backup. To guess which is right could withdraw
// the wrong volunteer.
pub type Conflict = joins_two_people(Badge, Badge) | splits_one_person(Badge, Badge)

pub Conflict is Shown {
  fn text(self) -> Text {
    match self {
      :joins_two_people(first, second) =>
        "one volunteer has {first.describe()} and {second.describe()}, which belong to two people"
      :splits_one_person(first, second) =>
        "two volunteers, {first.describe()} and {second.describe()}, lead back to one person"
    }
  }
}

pub fn People.new() -> People { People {} }

pub spec fn People.knows_none_of(self, badges: [Badge]) -> Bool {
  every held in badges { not @owners.has(held) }
}

// Takes the badges of each volunteer in one registry. After a failure, some may have been learned.
pub fn People.learn(edit self, volunteers: [History]) {
  // A badge never passes to somebody else.
  claim every known, person in old @owners { @owners.get(known) == person }

  // All of a volunteer's badges lead to one person.
  claim if succeeds {
    every badges in volunteers {
      every held in badges {
        @owners.has(held) and @owners.get(held) == @owners.get(badges[0])
      }
    }
  }

  // Two volunteers are never taken for one person, who would then withdraw them both.
  claim if succeeds {
    every later in 0..volunteers.size {
      every earlier in 0..later {
        @owners.get(volunteers[earlier][0]) != @owners.get(volunteers[later][0])
      }
    }
  }

  // A volunteer with no known badge is a new person.
  claim @next_person >= old @next_person
  claim if succeeds {
    every badges in volunteers {
      if (old self).knows_none_of(badges) { @owners[badges[0]] >= old @next_person }
    }
  }

  var seen = Map<Person, Badge>()
  for at, badges in volunteers {
    invariant every held, owner in @owners { (old @owners).has(held) or seen.has(owner) }
    invariant every done in 0..at {
      @owners.get(volunteers[done][0]) is some(owner) and seen.has(owner)
    }

    person = @identify(badges)
    if seen.get(person) is some(twin) { fail Conflict.splits_one_person(twin, badges[0]) }
    seen[person] = badges[0]
  }
}

// Returns the person who has any of these badges, or else a new one, and gives them the rest.
fn People.identify(edit self, badges: [Badge]) -> Person {
  claim every known, person in old @owners { @owners.get(known) == person }
  claim if succeeds {
    every held in badges { @owners.get(held) == result }
  }

  // Nobody is taken for an earlier volunteer unless they share a badge.
  claim @next_person >= old @next_person
  claim if succeeds {
    result == old @next_person or any held in badges { (old @owners).get(held) == result }
  }

  claim every held, _ in @owners { (old @owners).has(held) or badges.has(held) }

  var person = @next_person
  if badges.first_where(held => @owners.has(held)) is some(known) {
    person = @owners[known]
    if badges.first_where(held => @owners.has(held) and @owners[held] != person) is some(other) {
      fail Conflict.joins_two_people(known, other)
    }
  } else {
    @next_person += 1
  }

  for held in badges { @owners[held] = person }
  person
}

pub spec fn People.are_one(self, first: Badge, second: Badge) -> Bool {
  @owners.has(first) and @owners.get(first) == @owners.get(second)
}

// The owners of these two badges have become one person, and everybody else is as they were.
pub spec fn People.has_joined(self, earlier: People, first: Badge, second: Badge) -> Bool {
  every one: Badge, other: Badge {
    @are_one(one, other)
      == (earlier.are_one(one, other)
        or (earlier.are_one(one, first) and earlier.are_one(other, second))
        or (earlier.are_one(one, second) and earlier.are_one(other, first)))
  }
}

// Gives all of one person's badges to another.
pub fn People.merge(edit self, from: Person, to: Person) {
  proved require to < @next_person
  claim @next_person == old @next_person
  claim every held: Badge {
    @owners.get(held)
      == (old @owners).get(held).map(owner => if owner == from { to } else { owner })
  }

  for held in @badges_of(Set.of([from])) { @owners[held] = to }
}

// This badge is a person of its own, and all the others are together or apart as they were.
pub spec fn People.has_separated(self, earlier: People, held: Badge) -> Bool {
  every one: Badge, other: Badge {
    @are_one(one, other) == (earlier.are_one(one, other) and (one == held) == (other == held))
  }
}

// Gives the badge to a new person.
pub fn People.detach(edit self, held: Badge) {
  claim @next_person == old @next_person + 1
  claim @owners.get(held) == old @next_person
  claim every other: Badge {
    other == held or @owners.get(other) == (old @owners).get(other)
  }

  @owners[held] = @next_person
  @next_person += 1
}

// The badges that a correction gave to somebody else, and whose they had been.
pub data Move { badges: List<Badge>, from: Person }

// Returns whose each badge was before these moves. One that was learned since keeps its owner.
pub fn People.owners_before(self, moves: [Move]) -> Map<Badge, Person> {
  var owners = copy @owners
  for move in reverse moves {
    for held in move.badges { owners[held] = move.from }
  }

  owners
}

// Whether `owners` has these people's badges together and apart as they do, under any numbers.
pub fn People.agree_with(self, owners: Map<Badge, Person>) -> Bool {
  claim if result {
    every one, first in @owners {
      every other, second in @owners {
        owners.has(one) and (first == second) == (owners.get(one) == owners.get(other))
      }
    }
  }

  var theirs = Map<Person, Person>(), ours = Map<Person, Person>()
  for held, person in @owners {
    invariant every seen, owner in @owners {
      _rest.has(seen)
        or (owners.get(seen) is some(twin)
          and theirs.get(owner) == twin
          and ours.get(twin) == owner)
    }

    other = owners.get(held) else return false
    if theirs.get_or_insert(person, other) != other { return false }
    if ours.get_or_insert(other, person) != person { return false }
  }

  true
}

// Leaves out each former badge that a correction has given to somebody else.
pub fn People.without_wrong_links(self, badges: History) -> History {
  owner = @owners.get(badges[0]) else return badges
  History([badges[0]] + badges[1..].filter(former => @owners.get(former) == owner))
}

pub fn People.badges_of(self, persons: Set<Person>) -> Set<Badge> {
  claim every held, person in @owners { result.has(held) == persons.has(person) }
  claim every held in result { @owners.has(held) }

  var badges = Set<Badge>()
  for held, person in @owners {
    if persons.has(person) { badges.add(held) }
  }

  badges
}

// The badges arranged for lookup, so that each of many receipts needn't search them all.
pub type Directory { by_person: Map<Person, Set<Badge>>, by_id: Map<Text, List<Badge>> }

pub spec fn Directory.describes(self, people: People) -> Bool {
  every person: Person, held: Badge {
    @badges_of(person).has(held) == (people.owners.get(held) == person)
  }
}

pub fn People.directory(self) -> Directory {
  claim result.describes(self)

  var by_person = Map<Person, Set<Badge>>()
  for held, person in @owners {
    invariant every owner: Person, seen: Badge {
      (by_person.get(owner) is some(badges) and badges.has(seen))
        == (@owners.get(seen) == owner and not _rest.has(seen))
    }

    by_person.get_or_insert(person, Set()).add(held)
  }

  Directory { by_person, by_id: @owners.keys().group_by(held => held.id) }
}

pub fn Directory.badges_of(self, person: Person) -> Set<Badge> { @by_person.get(person) else Set() }

// Returns each issue of an identifier, whoever it went to.
pub fn Directory.issues_of(self, id: Str) -> List<Badge> { @by_id.get(id) else [] }
