// Rereads the folder, for a receipt.
part of vault

// If the generation could be read, these are exactly the badges in its file.
spec fn has_found(number: Number, holdings: Holdings) -> Bool {
  if holdings is :holds(found) {
    any Vault.read_file(_, asked) returned file {
      asked == number
        and file.sheets.parse() returns rows
        and every held: Badge { found.has(held) == rows.lists(held) }
    }
  } else {
    true
  }
}

// Reads every generation as it's stored, to see whom it still holds.
pub fn Vault.survey(self) -> Survey {
  claim if succeeds { io.Folder.sync returned _ }
  claim if succeeds {
    result.inspections.map(each => each.generation) == @ledger.generations
  }

  claim if succeeds {
    every inspection in result.inspections { has_found(inspection.generation, inspection.holdings) }
  }

  // Every file but the ledger and the roster is either inspected or reported.
  claim if succeeds {
    last io.Folder.list_names returned names and every name in names {
      name == ledger_name
        or name == roster_name
        or result.other_files.has(name)
        or any inspection in result.inspections { file_name(inspection.generation) == name }
    }
  }

  // A killed run may have left a rename or a removal that a power cut would undo.
  @folder.sync()

  var inspections = List<Inspection>()
  for generation in @ledger.generations {
    inspections.push(Inspection { generation, holdings: @inspect(generation) })
  }

  other_files = @folder.list_names().filter(name => not @is_accounted_for(name))
  Survey { time: Clock.now(), inspections, other_files }
}

// A generation's name isn't enough, since a file that arrived after the vault was opened isn't
// read.
fn Vault.is_accounted_for(self, name: Str) -> Bool {
  name == ledger_name
    or name == roster_name
    or (number_in(name) is some(number) and @ledger.generations.has(number))
}

fn Vault.inspect(self, number: Number) -> Holdings {
  claim has_found(number, result)
  claim if result is :unreadable(_) { Vault.read_file failed _ or Sheets.parse failed _ }

  stored = @read_file(number).sheets.parse() catch e { return :unreadable("{e}") }
  :holds(Set.of(stored.volunteers + stored.former_ids.map(former => former.badge)))
}
