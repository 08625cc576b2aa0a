// Copies the live registry into a new generation.
import io
import ./badge { Badge }
import ./ledger { Ledger }
import ./mirrors
import ./problem { Problem }
import ./scrub
import ./sheets { Sheet, Sheets }
import ./vault { Generation, Vault }

pub fn back_up(edit store: Vault, source: Path) {
  report = save_generation(edit store, source)
  if store.ledger.has_news_for_mirrors { tell_mirrors(edit store) }
  Console.print(report)
}

// Returns the line to print.
fn save_generation(edit store: Vault, source: Path) -> Text {
  // The identifiers are saved first, so that no generation holds somebody who can't be withdrawn.
  claim before Vault.write_generation(_, _, generation) {
    last Vault.save_ledger(_, saved) returned _
      and generation.contents.sheets.parse() returns rows
      and every held: Badge {
        if rows.lists(held) { saved.people.owners.has(held) }
      }
  }

  // The ledger is told who is who by the registry's own histories.
  claim before Ledger.learn(_, volunteers) {
    any read_registry(_) returned files {
      files.parse() returns rows and volunteers == rows.histories()
    }
  }

  // It writes the registry that it read, under a number that no generation has had.
  claim before Vault.write_generation(target, number, generation) {
    number > old store.ledger.highest_generation
      and any read_registry(_) returned files { target.has_scrubbed(files, generation.contents) }
  }

  claim if succeeds {
    any Vault.write_generation(_, number, _) returned _ { store.ledger.generations.has(number) }
  }

  // Without that generation's identifiers, somebody who has a new one could pass for a newcomer.
  if store.left_out.entry_list().first() is some(unread) {
    fail Problem("generation {unread.key} has to be put back or discarded first: {unread.value}")
  }

  original = read_registry(source)

  var ledger = copy store.ledger
  ledger.learn(original.parse().histories())
  withdrawn = ledger.withdrawn_badges()
  if not store.roster.numbers().is_empty() and withdrawn != store.ledger.withdrawn_badges() {
    ledger.note_news_for_mirrors(true)
  }

  store.save_ledger(ledger)

  number = ledger.next_generation()
  contents = scrub.scrub(original, withdrawn, ledger.people)
  taken = Clock.now()
  store.write_generation(number, Generation { taken, contents })

  ledger.add_generation(number, taken)
  store.save_ledger(ledger) catch e {
    fail Problem("generation {number} was saved, but the ledger wasn't: {e}")
  }

  "Saved generation {number}{contents.remark()}."
}

// A mirror that's promoted would otherwise take a withdrawn volunteer's new badge for a newcomer's.
// The backup is saved by now, so nothing here fails it.
fn tell_mirrors(edit store: Vault) {
  claim store.ledger.generations == old store.ledger.generations

  reached = mirrors.send_notices(edit store)
  for number in store.roster.numbers().filter(each => not reached.has(each)) {
    Log.line("keeper: mirror {number} hasn't been told a withdrawn volunteer's new identifier")
  }

  var ledger = copy store.ledger
  ledger.note_news_for_mirrors(false)
  store.save_ledger(ledger) catch e {
    Log.line("keeper: the next backup will tell the mirrors again: {e}")
  }
}

fn read_registry(source: Path) -> Sheets {
  folder = io.Folder.open_to_read(source)
  listing = folder.list()
  for entry in listing {
    if not Sheet.all.any(sheet => sheet.file_name() == entry.name) {
      fail Problem("{folder.name_of(entry.name)} isn't one of the registry's five files")
    }
  }

  original = Sheets.filled_by(sheet => folder.read_text(sheet.file_name()))

  // Files from either side of a renumbering could give one volunteer's rows to another.
  if folder.list() != listing {
    fail Problem("{folder.name} changed while it was being read")
  }

  original
}
