// Brings a ledger into line with the generations that are in its folder. Nothing is saved here.
import io
import ./badge { Badge }
import ./file_names { number_in }
import ./generation_file
import ./ledger { Ledger, Number }

// Returns the ledger that has caught up, and the reason for each generation that it has left out.
pub fn catch_up(saved: Ledger, folder: io.Folder, is_mirror: Bool) -> (Ledger, Map<Number, Text>) {
  present = Set.of(folder.list_names().filter_map(name => number_in(name)))

  // A deletion that was killed, or that met a full disk, has removed only the file.
  var ledger = copy saved
  for number in saved.generations {
    if saved.discarded.has(number) and not present.has(number) { ledger.remove_generation(number) }
  }

  // A generation is unlisted if its backup or its copying was killed, or the ledger is an older
  // copy. Such ones join the ledger in order, since each may be needed to tell who is who in the
  // next.
  var left_out = Map<Number, Text>()
  for number in present.keys().sorted() {
    if saved.generations.has(number) { continue }
    ledger.reserve_generation(number)
    if left_out.keys().first() is some(earlier) {
      left_out[number] = "generation {earlier} has to be put back or discarded first"
    } else {
      ledger = with_generation(ledger, folder, number, is_mirror) catch e {
        left_out[number] = "{e}"
        continue
      }
    }
  }

  (ledger, left_out)
}

// Returns the ledger with this generation listed, and the identifiers in it learned.
fn with_generation(ledger: Ledger, folder: io.Folder, number: Number, is_mirror: Bool) -> Ledger {
  var joined = copy ledger
  file = generation_file.load(folder, ledger, number)
  rows = file.sheets.parse()

  // A mirror is told who is who before it's sent a generation, whose links may have been corrected.
  is_told = is_mirror
    and rows.volunteers.all(held => ledger.people.owners.has(held))
    and rows.former_ids.all(former => ledger.people.owners.has(former.badge))
    and file.departed.all(badges => badges.all(held => ledger.people.owners.has(held)))
  if not is_told { joined.learn(rows.histories() + file.departed) }

  // This step is for the claim on `vault.load`.
  prove every held: Badge {
    if rows.lists(held) { joined.people.owners.has(held) }
  }

  joined.add_generation(number, file.taken)
  joined
}
