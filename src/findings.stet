// Keeps the vault's record of each mirror honest.
//
// While a mirror is away, acknowledgements and receipts go by that record, which is its `Progress`
// in the roster. Sending it a notice or updating it adds to the record (mirrors.stet). But old
// files can be put back on a mirror, so a command may find that it has less than its record says.
// Such a finding has to go on counting once the mirror is unplugged, or another is promoted:
//
// 1. Opening a mirror takes from the record whatever its ledger lacks (`visit`).
// 2. For receipts its files are reread too, and it stops being finished for anybody whom they may
//    hold (`look_at`).
// 3. What's left is saved in the vault's roster: at once if the mirror was opened to edit
//    (`open_and_record`), and after all the checks if it was for receipts (`record_and_close`).
// 4. The roster is passed to the other mirrors (`send_roster_to_all`).
import ./ledger { Number }
import ./mirror_access { Access, Away, warn }
import ./place
import ./receipt { MirrorCheck, Sighting }
import ./roster { Entry, Progress, Tag, progress_in }
import ./vault { Vault }

// `found` is what the mirror's ledger shows, and `record` is what's left of the vault's record.
type Visit =
  | opened(mirror: Vault, found: Progress, record: Progress)
  | away(reason: Away, record: Progress)

fn visit(store: Vault, number: Number, access: Access) -> Visit {
  recorded = store.roster.entry(number).progress
  mirror = mirror_access.open(store, store.roster, number, access) catch reason {
    if reason is :unusable(_, some(found)) { return :away(reason, recorded.limited_to(found)) }
    return :away(reason, recorded)
  }

  found = progress_in(mirror.ledger)
  record = recorded.limited_to(found)
  :opened(mirror, found, record)
}

// Opens the mirror to edit. Any finding is saved, even if the mirror then counts as away.
pub fn open_and_record(edit store: Vault, number: Number) -> Vault fails Away {
  claim identical(store.ledger, old store.ledger)
  claim if succeeds {
    store.ledger.includes(result.ledger) and result.roster.is_mirror()
  }

  match visit(store, number, :to_edit) {
    :opened(mirror, _, record) => {
      store.note_progress(number, record)
      mirror
    }
    :away(reason, record) => {
      store.note_progress(number, record)
      fail reason
    }
  }
}

// Rereads each mirror that isn't away, for the receipts. Nothing is saved yet.
pub fn check_all(store: Vault) -> List<MirrorCheck> {
  // Every mirror is checked, and only a forgotten one is said to be.
  claim result.map(check => check.number) == store.roster.all_numbers()
  claim every check in result {
    (check.sighting is :forgotten) == store.roster.entry(check.number).is_forgotten
  }

  var checks = List<MirrorCheck>()
  for number in store.roster.all_numbers() { checks.push(look_at(store, number)) }
  checks
}

fn look_at(store: Vault, number: Number) -> MirrorCheck {
  claim result.number == number
  claim (result.sighting is :forgotten) == store.roster.entry(number).is_forgotten
  claim if result.sighting is :present(survey, _, _) {
    last Vault.survey(surveyed) returned latest
      and identical(latest, survey)
      and surveyed.roster.tag == store.roster.entry(number).home.tag
  }

  claim if result.sighting is :away(_, kept) { kept.is_within(store.roster.entry(number).progress) }

  // If it's unfinished for somebody now, its record won't make it finished once it's away.
  claim every notice in store.ledger.notices {
    if Sighting.away("", result.record).is_free_of(store.ledger, notice) {
      result.sighting.is_free_of(store.ledger, notice)
    }
  }

  entry = store.roster.entry(number)
  if entry.is_forgotten {
    return MirrorCheck { number, sighting: :forgotten, record: entry.progress }
  }

  match visit(store, number, :to_read) {
    :away(reason, record) => counted_as_away(number, "{reason}", record)
    :opened(mirror, found, record) => {
      survey = mirror.survey() catch e {
        return counted_as_away(number, "it couldn't be read: {e}", record.finished_only_for(Map()))
      }

      MirrorCheck {
        number,
        record: record.finished_only_for(survey.finished_notices(store.ledger)),
        sighting: :present(survey, found, mirror.ledger.write_failures),
      }
    }
  }
}

fn counted_as_away(number: Number, take reason: Text, take record: Progress) -> MirrorCheck {
  MirrorCheck { number, sighting: :away(reason, record), record }
}

// Saves what the checks have found, passes it on, and releases the vault's lock. If they found
// nothing, nothing is written, and no reader is waited for.
pub fn record_and_close(take store: Vault, checks: [MirrorCheck]) {
  var findings = Map<Tag, Progress>()
  for MirrorCheck { number, record, .. } in checks {
    Entry { home, progress, .. } = store.roster.entry(number)
    if record != progress { findings[home.tag] = record }
  }

  if findings.is_empty() { return store.close() }
  var editor = vault.reopen_to_edit(store) catch e {
    return Log.line("keeper: the progress of the mirrors wasn't recorded: {e}")
  }

  for number in editor.roster.numbers() {
    Entry { home, progress, .. } = editor.roster.entry(number)
    finding = findings.get(home.tag) else continue
    editor.note_progress(number, with_finding(progress, finding))
  }

  send_roster_to_all(edit editor)
  editor.close()
}

// Another command may have changed the record while the vault was being reopened. An update in
// between has reread the mirror, so its word is the later one.
fn with_finding(record: Progress, finding: Progress) -> Progress {
  if record.last_update?.time != finding.last_update?.time { return record }
  record.limited_to(finding).finished_only_for(finding.last_update?.finished else Map())
}

pub fn send_roster(store: Vault, edit mirror: Vault) {
  latest = store.roster.for_mirror(mirror.roster.tag, place.of(store.path))
  if latest != mirror.roster { mirror.save_roster(latest) }
}

// Sends the roster to each mirror that isn't away, so that they hear of each other.
pub fn send_roster_to_all(edit store: Vault) {
  claim identical(store.ledger, old store.ledger)

  if store.roster.numbers().size < 2 { return }

  // Opening a later mirror may show that it lacks something, which the earlier ones haven't heard,
  // so that takes another round. The rounds end because they only ever take from the records.
  loop {
    earlier = copy store.roster
    for number in store.roster.numbers() {
      var mirror = open_and_record(edit store, number) catch _ { continue }
      send_roster(store, edit mirror) catch e { warn(number, "{e}") }
    }

    if store.roster == earlier { return }
  }
}
