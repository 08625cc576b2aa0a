// A vault's record of who is who, who has withdrawn and which generations there are. It holds no
// names and no answers. What a vault knows of its mirrors is in the roster.
import bytes { Bytes }
import ./badge { Badge, History }
import ./people { Move, People, Person }
import ./problem { Problem }
import ./roster { Tag }

// Generations and notices are numbered from 1.
pub type Number = Int where it >= 1

pub data Notice { person: Person, given: Moment }

// Some of the notices. A number isn't enough, since an older ledger would use it again.
pub type NoticeTimes = Map<Number, Moment>

// The generations that the latest sweep couldn't rewrite, and why.
pub type WriteFailures = Map<Number, Text>

pub type Ledger {
  pub readonly people: People,
  pub readonly notices: List<Notice> = [],
  pub readonly generations: List<Number> = [],  // In order, so that a missing one is noticed.
  pub readonly write_failures: WriteFailures = Map(),
  pub readonly highest_generation: Int = 0,

  // These tell a copy that's behind from one that knows more. The first builds didn't record them.
  pub readonly corrections: List<Move> = [],
  pub readonly taken: Map<Number, Moment> = Map(),  // A lost generation's number may be used again.
  pub readonly discarded: Set<Number> = Set(),

  pub readonly has_roster: Bool = false,  // So that a missing one is noticed.

  // A discarded generation stays in `generations` until it's deleted. This one can be taken back.
  // To learn where a number stands, ask `Vault.state_of`.
  pub readonly set_aside: Number? = none,

  // When the operator last asked for each, so that a discard can't outlast its undiscard.
  discard_times: Map<Number, Moment> = Map(),
  undiscard_times: Map<Number, Moment> = Map(),

  // A backup has shown a new badge of somebody who has withdrawn, and has yet to try the mirrors.
  // It's saved with the badge, which would no longer be new if that backup had to be repeated.
  pub readonly has_news_for_mirrors: Bool = false,

  // Mirrors share their vault's, unlike a roster's tag. One from before there were stamps is never
  // given one, since its older ledgers and its mirrors wouldn't know of it.
  pub readonly vault_tag: Tag? = none,
}
  claim every notice in @notices { notice.person < @people.next_person }

  // A new generation never takes the number of an older one, even one that was discarded.
  claim every number in @generations { number <= @highest_generation }
  claim every method { @highest_generation >= old @highest_generation }

  // Sweeps and receipts go through `generations`, so they can't miss the one that's set aside.
  claim if @set_aside is some(number) { @generations.has(number) and @discarded.has(number) }

  // Nothing undoes a withdrawal.
  claim every method {
    every held: Badge {
      if (old self).is_withdrawn(held) { @is_withdrawn(held) }
    }
  }

  // A notice keeps its number, which is on the volunteer's receipt.
  claim every method except [join] { (old @notices).is_prefix_of(@notices) }

pub Ledger is Bytes { is_saved = true }

pub fn Ledger.new(take vault_tag: Tag? = none) -> Ledger { Ledger { people: People(), vault_tag } }

pub spec fn Ledger.is_withdrawn(self, held: Badge) -> Bool {
  any notice in @notices { @people.owners.get(held) == notice.person }
}

pub spec fn Ledger.is_notice_of(self, number: Int, held: Badge) -> Bool {
  @notices.get(number - 1) is some(notice) and @people.owners.get(held) == notice.person
}

// It has all of the earlier ledger's notices and badges, and reuses none of its generation numbers.
pub spec fn Ledger.remembers(self, earlier: Ledger) -> Bool {
  earlier.notices.is_prefix_of(@notices)
    and @highest_generation >= earlier.highest_generation
    and every held, person in earlier.people.owners { @people.owners.get(held) == person }
}

// It may differ on who is who, but it has the same badges, and the same ones are withdrawn. Each
// notice keeps its number and its time, and covers all that it did.
pub spec fn Ledger.corrects(self, earlier: Ledger) -> Bool {
  @generations == earlier.generations
    and @highest_generation == earlier.highest_generation
    and @notices.map(notice => notice.given) == earlier.notices.map(notice => notice.given)
    and (every held: Badge { @people.owners.has(held) == earlier.people.owners.has(held) })
    and (every held: Badge { @is_withdrawn(held) == earlier.is_withdrawn(held) })
    and every number: Int, held: Badge {
      if earlier.is_notice_of(number, held) { @is_notice_of(number, held) }
    }
}

// It knows every badge that the other does, and all that are withdrawn there are withdrawn here.
pub spec fn Ledger.includes(self, other: Ledger) -> Bool {
  (every held, _ in other.people.owners { @people.owners.has(held) }) and every held: Badge {
    if other.is_withdrawn(held) { @is_withdrawn(held) }
  }
}

// They say the same of who is who, and who has withdrawn.
pub spec fn Ledger.matches(self, other: Ledger) -> Bool {
  identical(@people, other.people) and identical(@notices, other.notices)
}

pub fn Ledger.withdrawn_badges(self) -> Set<Badge> {
  claim every held: Badge { result.has(held) == @is_withdrawn(held) }

  @people.badges_of(Set.of(@notices.map(notice => notice.person)))
}

pub fn Ledger.notice_times(self) -> NoticeTimes {
  claim every number, given in result { @notices.get(number - 1)?.given == given }

  var times = NoticeTimes()
  for at, notice in @notices { times[at + 1] = notice.given }
  times
}

// Whether all of this person's notices are among these. After a join, one notice isn't enough: a
// copy that missed the other would still restore the rows under the other identifiers.
pub fn Ledger.is_covered(self, person: Person, times: NoticeTimes) -> Bool {
  claim result == @has_notices_among(person, times)

  every at, notice in @notices { notice.person != person or times.get(at + 1) == notice.given }
}

pub spec fn Ledger.has_notices_among(self, person: Person, times: NoticeTimes) -> Bool {
  every at, notice in @notices {
    if notice.person == person { times.get(at + 1) == notice.given }
  }
}

pub spec fn Ledger.has_badges_among(self, person: Person, badges: Set<Badge>) -> Bool {
  every held, owner in @people.owners { owner != person or badges.has(held) }
}

// Returns the number of the volunteer's notice, which is new unless they had one.
pub fn Ledger.withdraw(edit self, volunteer: Badge, now: Moment) -> Number {
  claim succeeds == @people.owners.has(volunteer)
  claim if succeeds { @is_notice_of(result, volunteer) }

  // Somebody who has two, after a join, is given the earlier.
  claim if succeeds {
    every earlier in 1..result { not @is_notice_of(earlier, volunteer) }
  }

  // It covers all of this person's badges, and nobody else's.
  claim if succeeds {
    every held: Badge {
      @is_withdrawn(held)
        == ((old self).is_withdrawn(held)
          or @people.owners.get(held) == @people.owners.get(volunteer))
    }
  }

  person = @owner_of(volunteer)
  if @notices.find_where(notice => notice.person == person) is some(at) { return at + 1 }
  @notices.push(Notice { person, given: now })
  @notices.size
}

// Makes one person of the two badges' owners. If both have withdrawn, that person has two notices.
pub fn Ledger.join(edit self, first: Badge, second: Badge) {
  claim succeeds
    == ((old @people).owners.has(first)
      and (old @people).owners.has(second)
      and (old self).is_withdrawn(first) == (old self).is_withdrawn(second))
  claim if succeeds { @people.has_joined(old @people, first, second) }
  claim if fails { identical(self, old self) }
  claim @corrects(old self)

  (kept, merged) = (@owner_of(first), @owner_of(second))
  if @has_notice(kept) != @has_notice(merged) {
    (gone, staying) = if @has_notice(kept) { (first, second) } else { (second, first) }
    fail Problem("{gone.describe()} has withdrawn, so withdraw {staying.describe()} first")
  }

  @corrections.push(Move { badges: @people.badges_of(Set.of([merged])).keys(), from: merged })
  @people.merge(merged, kept)
  @notices = @notices.map(notice => {
    if notice.person == merged { Notice { ..notice, person: kept } } else { notice }
  })
}

// Makes the badge a person of its own.
pub fn Ledger.separate(edit self, held: Badge) {
  claim succeeds == ((old @people).owners.has(held) and not (old self).is_withdrawn(held))
  claim if succeeds { @people.has_separated(old @people, held) }
  claim if fails { identical(self, old self) }
  claim @corrects(old self)

  owner = @owner_of(held)
  if @has_notice(owner) {
    advice = "A bystander needs a newly issued identifier, with no link"
    fail Problem("{held.describe()} has withdrawn, which can't be undone. {advice}")
  }

  @corrections.push(Move { badges: [held], from: owner })
  @people.detach(held)
}

fn Ledger.has_notice(self, person: Person) -> Bool {
  @notices.any(notice => notice.person == person)
}

pub fn Ledger.owner_of(self, held: Badge) -> Person {
  @people.owners.get(held) else fail @unknown_badge(held)
}

fn Ledger.unknown_badge(self, asked: Badge) -> Problem {
  issues = @people.directory().issues_of(asked.id).map(issue => issue.describe())
  hint = if issues.is_empty() { "" } else { " (only {issues.join(", ")})" }
  Problem("no backup has had {asked.describe()}{hint}. If it's new, make a backup first")
}

pub fn Ledger.learn(edit self, volunteers: [History]) {
  claim @remembers(old self)
  claim if succeeds {
    every badges in volunteers {
      every held in badges { @people.owners.has(held) }
    }
  }

  // A withdrawal follows its volunteer to a new identifier, and spreads to nobody who was known.
  claim if succeeds {
    every badges in volunteers {
      every held in badges { @is_withdrawn(held) == @is_withdrawn(badges[0]) }
    }
  }

  claim every known, _ in old @people.owners {
    @is_withdrawn(known) == (old self).is_withdrawn(known)
  }

  // Nor does it reach a newcomer, such as one who's given a withdrawn volunteer's identifier.
  claim if succeeds {
    every badges in volunteers {
      if (old @people).knows_none_of(badges) { not @is_withdrawn(badges[0]) }
    }
  }

  @people.learn(volunteers) catch conflict {
    fail Problem("{conflict}. If the registry is right, correct who is who with join or separate")
  }
}

pub fn Ledger.next_generation(self) -> Number {
  next = @highest_generation.checked_add(1) else fail Problem("no generation numbers are left")
  Number(next)
}

pub fn Ledger.reserve_generation(edit self, number: Number) {
  @highest_generation = max(@highest_generation, number)
}

pub fn Ledger.add_generation(edit self, number: Number, taken: Moment) {
  @reserve_generation(number)
  if not @taken.has(number) { @taken[number] = taken }
  _ = @discarded.swap_remove(number)
  if @set_aside == number { @set_aside = none }
  _ = @write_failures.swap_remove(number)
  @generations.push_unique(number)
  @generations.sort()
}

// The number is never used again.
pub fn Ledger.remove_generation(edit self, number: Number) {
  @generations.retain(listed => listed != number)
  @discarded.add(number)
  if @set_aside == number { @set_aside = none }
}

// Any other that was set aside is displaced.
pub fn Ledger.mark_set_aside(edit self, number: Number, now: Moment) {
  proved require @generations.has(number)

  @note_discard(number, now)
  @discarded.add(number)
  @set_aside = number
}

pub fn Ledger.take_back(edit self, number: Number, now: Moment) {
  proved require @set_aside == number

  @undiscard_times[number] = max(now, @last_decision(number) + 1us)
  _ = @discarded.swap_remove(number)
  @set_aside = none
}

pub fn Ledger.note_discard(edit self, number: Number, now: Moment) {
  @discard_times[number] = max(now, @last_decision(number))
}

// This never goes back, even if the clock does.
fn Ledger.last_decision(self, number: Number) -> Moment {
  max(
    @discard_times.get(number) else Moment.epoch(),
    @undiscard_times.get(number) else Moment.epoch(),
  )
}

// Whether `other` has heard that the generation was taken back, since this one's last word on it.
pub fn Ledger.has_missed_undiscard(self, other: Ledger, number: Number) -> Bool {
  other.undiscard_times.get(number) is some(time) and time > @last_decision(number)
}

pub fn Ledger.note_sweep(edit self, take failures: WriteFailures) { @write_failures = failures }

pub fn Ledger.note_roster(edit self) { @has_roster = true }

pub fn Ledger.note_news_for_mirrors(edit self, has_news: Bool) { @has_news_for_mirrors = has_news }

// Returns what a mirror's ledger becomes. It goes on listing just the generations that it has.
pub fn Ledger.for_mirror(self, earlier: Ledger) -> Ledger {
  claim result.matches(self) and result.generations == earlier.generations

  var taken = copy earlier.taken
  for number, time in @taken { taken[number] = time }

  Ledger {
    ..self,
    generations: earlier.generations,
    write_failures: earlier.write_failures,
    highest_generation: max(@highest_generation, earlier.highest_generation),
    taken,
    discarded: @discarded.difference(Set.of(earlier.generations)),
    set_aside: none,
    has_news_for_mirrors: false,
  }
}

// What one ledger has and another lacks.
pub table News | description: Str {
  notice       | "a notice"
  identifier   | "an identifier"
  correction   | "a correction"
}

// Returns what `other` would lose, about who is who and who has withdrawn, if this one replaced it.
pub fn Ledger.news_in(self, other: Ledger) -> News? {
  claim if result is none { @includes(other) }

  if not @withdrawn_badges().has_all(other.withdrawn_badges()) { return :notice }
  if not other.people.owners.all((held, _) => @people.owners.has(held)) { return :identifier }
  if not @knows_corrections_of(other) { return :correction }
  none
}

// It agrees with `other` on who is who, or it did when it had had as many corrections.
fn Ledger.knows_corrections_of(self, other: Ledger) -> Bool {
  count = other.corrections.size
  other.people.agree_with(@people.owners)
    or (count < @corrections.size
      and other.people.agree_with(@people.owners_before(@corrections[count..])))
}

// Whether the number stands for one backup in both, as far as they have recorded.
pub fn Ledger.means_same_generation(self, other: Ledger, number: Number) -> Bool {
  not @taken.has(number) or not other.taken.has(number) or @taken[number] == other.taken[number]
}
