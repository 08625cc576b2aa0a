// Writes a generation's files into a new folder.
//
// They're written in place, and not to a temporary folder that's then renamed. A kill would leave
// such a folder hidden outside the vault, with rows that no withdrawal could find. A marker shows
// that the folder is unfinished instead.
import file_details
import io
import ./ledger { Number }
import ./problem { Problem }
import ./scrub { Scrubbed }
import ./sheets { Sheet }
import ./vault { Vault }

const marker_name = "INCOMPLETE"

pub fn restore(store: Vault, number: Number, destination: Path) {
  claim never uses files except [
    files.read,
    file_details.make_folder,
    write_files,
    remove_unfinished,
    io.remove,
  ]
  claim before write_files(_, contents) {
    store.is_fit_to_write(contents.sheets)
      and any Vault.read_generation(_, asked) returned generation {
        asked == number and generation.contents == contents
      }
  }

  claim before write_files(_, _) { store.ledger.set_aside != number }
  claim if succeeds { write_files returned _ }

  contents = match store.state_of(number) {
    :listed | :left_out(_) => store.read_generation(number).contents
    :set_aside => fail Problem("generation {number} is set aside")
    :displaced | :deleted | :absent | :unused => fail Problem("there's no generation {number}")
  }

  file_details.make_folder(destination, 0o700, durable: false)
  write_files(destination, contents) catch failure {
    remove_unfinished(destination) catch e {
      Log.line("keeper: an unfinished restore remains: {e}")
    }

    fail failure
  }

  // If this fails, the marker may be gone, so the files have to stay whole.
  io.remove("{destination}/{marker_name}")
  Console.print("Restored generation {number}{contents.remark()}.")
}

fn write_files(destination: Path, contents: Scrubbed) {
  claim before write_new(_, name, text) {
    name == marker_name or any sheet in Sheet.all {
      name == sheet.file_name() and text == contents.sheets.text_of(sheet)
    }
  }

  claim if succeeds {
    every sheet in Sheet.all {
      any write_new(_, name, text) returned _ {
        name == sheet.file_name() and text == contents.sheets.text_of(sheet)
      }
    }
  }

  // The files' names are on the disk by the time that the marker is removed.
  claim if succeeds {
    after write_new(_, _, _) returned _ { io.Folder.sync returned _ }
  }

  claim never uses files except [
    files.read,
    io.sync_parent,
    io.Folder.open_to_edit,
    io.Folder.sync,
    write_new,
  ]

  io.sync_parent(destination)
  folder = io.Folder.open_to_edit(destination)
  write_new(folder, marker_name, "This restore didn't finish. Delete the folder and try again.\n")
  folder.sync()

  for sheet in Sheet.all {
    write_new(folder, sheet.file_name(), contents.sheets.text_of(sheet))
  }

  folder.sync()
}

// The marker goes last, or a kill would leave some of the files looking like a finished restore.
fn remove_unfinished(destination: Path) {
  for sheet in Sheet.all {
    io.remove("{destination}/{sheet.file_name()}", durable: false)
  }

  io.sync(destination)
  io.remove_tree(destination)
}

fn write_new(folder: io.Folder, name: Str, text: Str) {
  claim before io.File.add(_, bytes) { bytes == text.bytes }
  claim if succeeds {
    io.File.add.calls.size == 1 and after io.File.add(_, _) returned _ { io.File.sync returned _ }
  }

  file = folder.create_new(name, replacing: none)
  file.add(text)
  file.sync()
}
