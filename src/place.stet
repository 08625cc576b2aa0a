// Absolute paths, by which mirrors are known. No other module turns text into a path.
import io
import system
import ./problem { Problem }

// A path that begins at the root, and had no links in it when it was worked out.
pub data Place { text: Text }

pub fn Place.path(self) -> Path { system.any_path(@text) }

// Where the path leads, or would once its folders were made.
pub fn of(path: Path) -> Place {
  var existing = path.display(), missing = ""
  loop {
    if io.stat_no_follow(system.any_path(existing)) is not none {
      found = io.real_path(system.any_path(existing))
      return Place { text: if missing == "" { found } else { found.trim_suffix("/") + missing } }
    }

    (parent, name) = split_last(existing)
    if name == ".." or parent == existing { fail Problem("{path.display()} leads nowhere") }
    if name != "" and name != "." { missing = "/{name}{missing}" }
    existing = parent
  }
}

fn split_last(path: Str) -> (Text, Text) {
  (before, after) = path.cut_last('/')
  name = after else return (".", path)
  (if before == "" { "/" } else { before }, name)
}

// A link may have been put on the way since. A dead disk is taken to be where it was.
pub fn Place.resolved(self) -> Place {
  of(@path()) catch _ { self }
}

// Returns this place, and each folder above it.
pub fn Place.and_above(self) -> List<Place> {
  var places: List<Place> = [self], text = copy @text
  while text.starts_with("/") and text != "/" {
    text = split_last(text).0
    places.push(Place { text })
  }

  places
}

expect Place { text: "/mnt/a b" }.and_above().map(place => place.text) == ["/mnt/a b", "/mnt", "/"]
