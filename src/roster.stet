// Says which copy a folder is, and lists the mirrors. It's saved apart from the ledger, since an
// older ledger that's put back would otherwise forget a mirror that holds somebody's rows.
import bytes { Bytes }
import ./badge { Badge }
import ./ledger { Ledger, NoticeTimes, Number }
import ./people { Person }
import ./place { Place }
import ./problem { Problem }

// Random bytes that tell one copy from any other that may turn up at its path.
pub type Tag = List<u8>

pub fn new_tag() -> Tag { Random.bytes(16) }

pub data Home { tag: Tag, place: Place }

// What's known of a mirror while it's away.
pub data Progress {
  saved: NoticeTimes = Map(),
  last_update: Update? = none,
  told: Set<Badge> = Set(),  // The badges that it knows to be withdrawn.
}

// `finished` has the notices whose volunteers were in none of the mirror's files at that time.
pub data Update { time: Moment, finished: NoticeTimes }

// What a copy's own ledger shows.
pub fn progress_in(ledger: Ledger) -> Progress {
  Progress { saved: ledger.notice_times(), told: ledger.withdrawn_badges() }
}

pub spec fn Progress.is_finished(self, number: Number, given: Moment) -> Bool {
  @last_update is some(update) and update.finished.get(number) == given
}

// It says nothing in the mirror's favor that the other doesn't.
pub spec fn Progress.is_within(self, other: Progress) -> Bool {
  (every held in @told { other.told.has(held) })
    and (every number, given in @saved { other.saved.get(number) == given })
    and every number: Number, given: Moment {
      if @is_finished(number, given) { other.is_finished(number, given) }
    }
}

// Takes back whatever the copy turns out not to have, as when its disk has been rolled back.
pub fn Progress.limited_to(self, found: Progress) -> Progress {
  claim result.is_within(self)
  claim every held in result.told { found.told.has(held) }
  claim every number, given in result.saved { found.saved.get(number) == given }

  var limited = @finished_only_for(found.saved)
  limited.saved.retain((number, given) => found.saved.get(number) == given)
  limited.told.retain(held => found.told.has(held))
  limited
}

pub fn Progress.finished_only_for(self, notices: NoticeTimes) -> Progress {
  claim result.is_within(self)
  claim every number: Number, given: Moment {
    if result.is_finished(number, given) { notices.get(number) == given }
  }

  var limited = copy self
  if edit limited.last_update is some(update) {
    update.finished.retain((number, given) => notices.get(number) == given)
  }

  limited
}

// A promoted mirror's entry stays only to keep its number.
pub type Role = mirror | promoted | old_vault

pub data Entry {
  home: Home,
  role: Role = :mirror,
  progress: Progress = Progress {},
  is_forgotten: Bool = false,
}

pub type Roster {
  pub readonly tag: Tag,
  pub readonly vault: Home? = none,        // Whose mirror this is. It's none in a vault.
  pub readonly entries: List<Entry> = [],  // Mirror 1 is the first.
}
  // A mirror's number is never used again.
  claim every method {
    (old @entries).map(entry => entry.home).is_prefix_of(@entries.map(entry => entry.home))
  }

pub Roster is Bytes { is_saved = true }

pub fn Roster.new(take tag: Tag) -> Roster { Roster { tag } }

pub fn Roster.is_mirror(self) -> Bool { @vault is not none }

pub fn Roster.add(edit self, take home: Home) -> Number {
  @entries.push(Entry { home })
  @entries.size
}

// The mirrors that have a line in receipts.
pub fn Roster.all_numbers(self) -> List<Number> {
  claim every number in result {
    number <= @entries.size and @entry(number).role is not :promoted
  }

  claim every at, entry in @entries { entry.role is :promoted or result.has(at + 1) }

  List
    .filled_by(@entries.size, at => Number(at + 1))
    .filter(number => @entry(number).role is not :promoted)
}

// The mirrors that a withdrawal has to reach.
pub fn Roster.numbers(self) -> List<Number> {
  claim every at, entry in @entries {
    result.has(at + 1) == (entry.role is not :promoted and not entry.is_forgotten)
  }

  @all_numbers().filter(number => not @entry(number).is_forgotten)
}

pub fn Roster.forget(edit self, number: Number) {
  if not @all_numbers().has(number) { fail Problem("there's no mirror {number}") }
  @entries[number - 1].is_forgotten = true
}

pub fn Roster.entry(self, number: Number) -> read Entry { @entries[number - 1] }

pub fn Roster.note(edit self, number: Number, take progress: Progress) {
  @entries[number - 1].progress = progress
}

// It has each of this person's notices, and has been told all their badges.
pub spec fn Progress.has_saved(self, ledger: Ledger, person: Person) -> Bool {
  ledger.has_badges_among(person, @told) and ledger.has_notices_among(person, @saved)
}

fn Progress.covers(self, ledger: Ledger, person: Person) -> Bool {
  claim result == @has_saved(ledger, person)

  ledger.is_covered(person, @saved) and @told.has_all(ledger.people.badges_of(Set.of([person])))
}

pub spec fn Roster.have_all_saved(self, ledger: Ledger, person: Person) -> Bool {
  every entry in @entries {
    entry.is_forgotten or entry.role is :promoted or entry.progress.has_saved(ledger, person)
  }
}

// Returns the mirrors that this person's withdrawal has yet to reach.
pub fn Roster.unreached_by(self, ledger: Ledger, person: Person) -> List<Number> {
  claim result.is_empty() == @have_all_saved(ledger, person)

  @numbers().filter(number => not @entry(number).progress.covers(ledger, person))
}

// Returns the roster that the mirror with this tag should have.
pub fn Roster.for_mirror(self, tag: Tag, vault_place: Place) -> Roster {
  Roster { tag, vault: Home { tag: @tag, place: vault_place }, entries: @entries }
}

// Makes this mirror the vault. Returns its own number, and the one that the old vault takes.
pub fn Roster.promote(edit self, take old_vaults_progress: Progress) -> (Number, Number) {
  old_vault = @vault else panic("only a mirror is promoted")
  own = @entries.find_where(entry => entry.home.tag == @tag) else panic("a mirror lists itself")
  @entries[own].role = :promoted
  @entries.push(Entry { home: old_vault, role: :old_vault, progress: old_vaults_progress })
  @vault = none
  (own + 1, @entries.size)
}

// Whether a promotion has taken the place of the vault that has this tag.
pub fn Roster.has_replaced(self, tag: Tag) -> Bool {
  @entries.any(entry => entry.role is :old_vault and entry.home.tag == tag)
}

fn Roster.has_heard_of(self, tag: Tag) -> Bool { @entries.any(entry => entry.home.tag == tag) }

pub fn Roster.knows_mirrors_of(self, other: Roster) -> Bool {
  other.entries.all(entry => entry.is_forgotten or @has_heard_of(entry.home.tag))
}

// Whether `found` is a mirror that this vault made at that place, and doesn't list.
pub fn Roster.has_left_unlisted(self, found: Roster, place: Place) -> Bool {
  found.vault?.tag == @tag
    and not @has_heard_of(found.tag)
    and found.entries.any(entry => entry.home.tag == found.tag and entry.home.place == place)
}
