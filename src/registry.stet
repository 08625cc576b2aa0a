// What the registry held at one moment, and what's left of it when volunteers withdraw. It has only
// the columns that a withdrawal depends on.
import ./badge { Badge, History }
import ./people { People }

pub data FormerId { volunteer: Text, badge: Badge }
pub data Answer { volunteer: Text, stimulus: Text, color: Text }

// There's a place for each column that refers to a volunteer. A blank one is none.
pub data Family { members: List<Text?> }

// Picks answers by their stimulus and their color. An empty one matches any.
pub data Selection { stimulus: Text = "", color: Text = "" }
pub type Measure = volunteers | families | answers(Selection)
pub data Total { measure: Measure, count: Int }

// Rows refer to a volunteer by the identifier that the volunteer has in this same registry.
pub data Registry {
  volunteers: List<Badge>,
  former_ids: List<FormerId>,
  answers: List<Answer>,
  families: List<Family>,
  totals: List<Total>,
}

// Each row leads to exactly one volunteer, so it goes when they do.
pub spec fn Registry.is_traceable(self) -> Bool {
  have_distinct_ids(@volunteers)
    and (every former in @former_ids { @has_id(former.volunteer) })
    and (every answer in @answers { @has_id(answer.volunteer) })
    and every family in @families {
      every member in family.members {
        if member is some(id) { @has_id(id) }
      }
    }
}

pub spec fn have_distinct_ids(volunteers: [Badge]) -> Bool {
  every later in 0..volunteers.size {
    every earlier in 0..later { volunteers[earlier].id != volunteers[later].id }
  }
}

pub spec fn Family.refers_within(self, ids: Set<Text>) -> Bool {
  every member in @members {
    if member is some(id) { ids.has(id) }
  }
}

pub spec fn Registry.has_id(self, id: Text) -> Bool {
  any volunteer in @volunteers { volunteer.id == id }
}

pub spec fn Registry.has_right_totals(self) -> Bool {
  every total in @totals { total.count == @true_count(total.measure) }
}

spec fn Selection.matches(self, answer: Answer) -> Bool {
  (@stimulus == "" or @stimulus == answer.stimulus) and (@color == "" or @color == answer.color)
}

spec fn Registry.true_count(self, measure: Measure) -> Int {
  match measure {
    :volunteers => @volunteers.size
    :families => @families.size
    :answers(selection) => @answers.count(answer => selection.matches(answer))
  }
}

// The overall totals stay even at zero.
spec fn Registry.keeps_total(self, measure: Measure) -> Bool {
  measure is not :answers(_) or measure == :answers(Selection {}) or @true_count(measure) > 0
}

// Counts the answers of every selection in one pass, since there may be a total for each color.
fn tally(answers: [Answer]) -> Map<Selection, Int> {
  claim every selection: Selection {
    (result.get(selection) else 0) == answers.count(answer => selection.matches(answer))
  }

  var counts = Map<Selection, Int>()
  for Answer { stimulus, color, .. } in answers {
    if stimulus != "" { counts.increment(Selection { stimulus }) }
    if color != "" { counts.increment(Selection { color }) }
    if stimulus != "" and color != "" { counts.increment(Selection { stimulus, color }) }
  }

  counts[Selection {}] = answers.size
  counts
}

// Returns the totals as they should be for these rows.
pub fn Registry.recounted_totals(self) -> List<Total> {
  claim result.size == @totals.size
  claim every at, total in result {
    total.measure == @totals[at].measure and total.count == @true_count(total.measure)
  }

  counts = tally(@answers)
  @totals.map(total => Total {
    measure: total.measure,
    count: match total.measure {
      :volunteers => @volunteers.size
      :families => @families.size
      :answers(selection) => counts.get(selection) else 0
    },
  })
}

// A row such as "A, teal, 0" would still tell which color the departed volunteer chose.
fn Total.names_unused_answer(self) -> Bool {
  @count == 0 and @measure is :answers(selection) and selection != Selection {}
}

fn is_leaving(member: Text?, leaving: Set<Text>) -> Bool { member is some(id) and leaving.has(id) }

// Such a record is their own row, and not a shared one.
spec fn Family.names_only(self, ids: Set<Text>) -> Bool {
  (any member in @members { member is not none }) and every member in @members {
    if member is some(id) { ids.has(id) }
  }
}

// Every other member is in the same place, and nobody is added.
spec fn Family.is_blanked_copy(self, original: Family, ids: Set<Text>) -> Bool {
  @members.size == original.members.size and every place, member in original.members {
    if member is some(id) and ids.has(id) {
      @members[place] is none
    } else {
      @members[place] == member
    }
  }
}

// Blanks the references to those who are leaving. Returns none if the record names nobody else.
pub fn Family.without(self, leaving: Set<Text>) -> Family? {
  claim (result is none) == @names_only(leaving)
  claim if result is some(kept) { kept.is_blanked_copy(self, leaving) }

  members = @members.map(member => if is_leaving(member, leaving) { none } else { member })
  is_affected = @members.any(member => is_leaving(member, leaving))
  if is_affected and members.all(member => member is none) { none } else { Family { members } }
}

pub spec fn Registry.mentions_none_of(self, ids: Set<Text>) -> Bool {
  @volunteers.all(volunteer => not ids.has(volunteer.id))
    and @former_ids.all(former => not ids.has(former.volunteer))
    and @answers.all(answer => not ids.has(answer.volunteer))
    and every family in @families {
      every member in family.members {
        if member is some(id) { not ids.has(id) }
      }
    }
}

pub fn Registry.without(self, leaving: Set<Text>) -> Registry {
  claim result.mentions_none_of(leaving)

  // Everybody else keeps their rows, in order.
  claim result.volunteers == @volunteers.filter(volunteer => not leaving.has(volunteer.id))
  claim result.former_ids == @former_ids.filter(former => not leaving.has(former.volunteer))
  claim result.answers == @answers.filter(answer => not leaving.has(answer.volunteer))

  // A record that names only those who are leaving goes. Each other one stays, once and in order,
  // with everybody else in their place.
  spec staying = @families.filter(family => not family.names_only(leaving))
  claim result.families.size == staying.size
  claim every at, kept in result.families { kept.is_blanked_copy(staying[at], leaving) }

  // Each total is right, and none names a stimulus or a color that no remaining answer has.
  claim every total in result.totals { total.count == result.true_count(total.measure) }
  claim every total in result.totals {
    if total.measure is :answers(selection) and selection != Selection {} {
      result.answers.any(answer => selection.matches(answer))
    }
  }

  // No total that still counts something is dropped, and none is added or moved.
  claim result.totals.map(total => total.measure)
    == @totals.map(total => total.measure).filter(measure => result.keeps_total(measure))

  var left = Registry {
    volunteers: @volunteers.filter(volunteer => not leaving.has(volunteer.id)),
    former_ids: @former_ids.filter(former => not leaving.has(former.volunteer)),
    answers: @answers.filter(answer => not leaving.has(answer.volunteer)),
    families: @families.filter_map(family => family.without(leaving)),
    totals: @totals,
  }

  left.totals = left.recounted_totals().filter(total => not total.names_unused_answer())
  left
}

pub spec fn Registry.lists(self, held: Badge) -> Bool {
  @volunteers.has(held) or any former in @former_ids { former.badge == held }
}

pub spec fn Registry.lists_none_of(self, badges: Set<Badge>) -> Bool {
  every held in badges { not @lists(held) }
}

pub fn Registry.lists_any_of(self, badges: Set<Badge>) -> Bool {
  claim result == not @lists_none_of(badges)

  @volunteers.any(volunteer => badges.has(volunteer))
    or @former_ids.any(former => badges.has(former.badge))
}

pub spec fn Registry.keeps_rows_of(self, volunteer: Badge, earlier: Registry) -> Bool {
  @volunteers.has(volunteer) and every answer in earlier.answers {
    if answer.volunteer == volunteer.id { @answers.has(answer) }
  }
}

// Rows belong to whoever owns the volunteer's present badge. A link may be wrong, so it counts only
// if that badge has no known owner, as when a file from another copy of the vault is put back.
pub spec fn Registry.is_holder(self, volunteer: Badge, badges: Set<Badge>, people: People) -> Bool {
  badges.has(volunteer)
    or (not people.owners.has(volunteer) and any former in @former_ids {
      former.volunteer == volunteer.id and badges.has(former.badge)
    })
}

pub fn Registry.histories(self) -> List<History> {
  // Each volunteer has their present badge, then all their former ones, and nobody else's.
  claim result.size == @volunteers.size
  claim every at, volunteer in @volunteers {
    result[at]
      == [volunteer]
        + @former_ids.filter(former => former.volunteer == volunteer.id).map(former => former.badge)
  }

  claim if @is_traceable() {
    every held: Badge {
      if @lists(held) {
        any badges in result { badges.has(held) }
      }
    }
  }

  var former_badges = Map<Text, List<Badge>>()
  for at, former in @former_ids {
    invariant every id: Text {
      (former_badges.get(id) else [])
        == @former_ids[..at].filter(done => done.volunteer == id).map(done => done.badge)
    }

    former_badges.get_or_insert(former.volunteer, []).push(former.badge)
  }

  @volunteers.map(volunteer => History([volunteer] + (former_badges.get(volunteer.id) else [])))
}

// Returns the present identifiers of the volunteers whose rows belong to these badges' owners.
pub fn Registry.holders_of(self, badges: Set<Badge>, people: People) -> Set<Text> {
  claim every volunteer in @volunteers {
    if @is_holder(volunteer, badges, people) { result.has(volunteer.id) }
  }

  // Having the same identifier isn't enough.
  claim every id in result {
    any volunteer in @volunteers { volunteer.id == id and @is_holder(volunteer, badges, people) }
  }

  claim if @lists_none_of(badges) { result.is_empty() }

  links = @former_ids.filter(former => badges.has(former.badge))
  linked = Set.of(links.map(former => former.volunteer))
  holders = @volunteers.filter(volunteer => {
    badges.has(volunteer) or (linked.has(volunteer.id) and not people.owners.has(volunteer))
  })

  Set.of(holders.map(volunteer => volunteer.id))
}

// Takes out those who are leaving, and any link to a withdrawn badge that somebody else carries.
pub fn Registry.after_withdrawal(self, leaving: Set<Text>, withdrawn: Set<Badge>) -> Registry {
  claim result.mentions_none_of(leaving)
  claim every held: Badge {
    if result.lists(held) { @lists(held) }
  }

  // Whoever carried such a link loses nothing else.
  claim result.former_ids == @former_ids
    .filter(former => not leaving.has(former.volunteer))
    .filter(former => not withdrawn.has(former.badge))
  claim result == Registry {
    ..if leaving.is_empty() { self } else { @without(leaving) },
    former_ids: result.former_ids,
  }

  var left = if leaving.is_empty() { copy self } else { @without(leaving) }
  left.former_ids = left.former_ids.filter(former => not withdrawn.has(former.badge))
  left
}

// A withdrawn badge is gone, whether it was somebody's present one or a former one.
pub proof fn no_withdrawn_badge_remains(registry: Registry, withdrawn: Set<Badge>, people: People) {
  spec left = registry.after_withdrawal(registry.holders_of(withdrawn, people), withdrawn)
  claim every volunteer in left.volunteers { not withdrawn.has(volunteer) }
  claim every former in left.former_ids { not withdrawn.has(former.badge) }
  claim left.lists_none_of(withdrawn)
}

// Everybody else keeps every answer, even if a withdrawn badge has the very same identifier.
pub proof fn bystanders_keep_rows(registry: Registry, withdrawn: Set<Badge>, people: People) {
  require have_distinct_ids(registry.volunteers)

  spec left = registry.after_withdrawal(registry.holders_of(withdrawn, people), withdrawn)
  claim every volunteer in registry.volunteers {
    registry.is_holder(volunteer, withdrawn, people) or left.keeps_rows_of(volunteer, registry)
  }
}
