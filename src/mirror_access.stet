// Finds a mirror at its path and opens it, or says why it counts as away.
import system
import ./ledger { Number }
import ./peek
import ./place { Place }
import ./problem { Problem }
import ./roster { Entry, Home, Progress, Roster, progress_in }
import ./vault { Vault }

// Why a mirror can't be used. Nothing is written to one that's away.
pub type Away =
  | not_found(Place)
  | old_vault(Place)
  | unusable(Text, found: Progress?)  // `found` is what its ledger shows, if that could be read.

pub Away is Shown {
  fn text(self) -> Text {
    match self {
      :not_found(place) => "it's away, and isn't at {place.text}"
      :old_vault(place) => "it's the old vault, at {place.text}, and is away until it's forgotten"
      :unusable(reason, _) => "it counts as away: {reason}"
    }
  }
}

pub type Access = to_read | to_edit

// Opens the mirror, if it's at its path and has nothing that an update would cost it.
pub fn open(store: Vault, listed: Roster, number: Number, access: Access) -> Vault fails Away {
  claim if succeeds {
    store.ledger.includes(result.ledger)
      and result.roster.is_mirror()
      and result.roster.tag == listed.entry(number).home.tag
  }

  Entry { home, role, .. } = listed.entry(number)
  if role is :old_vault { fail Away.old_vault(home.place) }
  mirror = open_at(home, access) catch e { fail Away.unusable("{e}", none) }
  found = take mirror else fail Away.not_found(home.place)
  if found.roster.has_replaced(listed.tag) {
    reason = "another mirror has been promoted, so this is the old vault"
    fail Away.unusable(reason, progress_in(found.ledger))
  }

  if news_in(found, store, listed) is some(news) {
    advice = "If the vault has lost it, promote {home.place.text}"
    reason = "it has {news} that the vault doesn't know of. {advice}"
    fail Away.unusable(reason, progress_in(found.ledger))
  }

  found
}

fn open_at(home: Home, access: Access) -> Vault? {
  // Some other folder's lock may be held by a command that's waiting for this vault.
  path = home.place.path()
  if not is_expected_mirror(peek.roster_at(path), home) { return none }
  mirror = if access is :to_edit {
    vault.open_vault_or_mirror_to_edit(path)
  } else {
    vault.open_to_read(path)
  }

  mirror.check_roster()
  if is_expected_mirror(mirror.roster, home) { mirror } else { none }
}

fn is_expected_mirror(found: Roster?, home: Home) -> Bool {
  its = found else return false
  if its.tag != home.tag { return false }
  if not its.is_mirror() {
    fail Problem("it has been promoted, so this is the old vault")
  }

  true
}

fn news_in(mirror: Vault, store: Vault, listed: Roster) -> Text? {
  if store.ledger.news_in(mirror.ledger) is some(news) { return news.description }
  known = Set.of(store.numbers()).union(store.ledger.discarded)
  for number in mirror.numbers() {
    if not known.has(number) or not store.ledger.means_same_generation(mirror.ledger, number) {
      return "a generation, number {number},"
    }

    is_discarded = store.ledger.discarded.has(number)
    if is_discarded and store.ledger.has_missed_undiscard(mirror.ledger, number) {
      return "an undiscard of generation {number}"
    }
  }

  if listed.knows_mirrors_of(mirror.roster) { none } else { "a record of a mirror" }
}

pub fn warn(number: Number, reason: Str) {
  Log.line("keeper: mirror {number} isn't up to date: {system.unquoted_line(reason)}")
}
