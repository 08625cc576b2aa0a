import file_details
import system { FakeDisk }

with Fs, Disk, FileInfo, FileControl = FakeDisk.new()

fn text_of(path: Str) -> Text { of(system.any_path(path)).text }

test "every spelling of a path has one place, whether or not its folder is there" {
  io.make_folders("disk")
  file_details.make_symlink("disk", "link")
  if each(false, true) { io.make_folders("disk/a/b") }

  spelling = each("disk/a/b", "./disk//a/./b/", "link/a/b/.", "/here/disk/../link/a/b")
  expect text_of(spelling) == "/here/disk/a/b"
  expect text_of("/") == "/" and text_of("/new") == "/new" and text_of("new") == "/here/new"
}

test "a path that could lead anywhere has no place" {
  file_details.make_symlink("gone", "link")
  expect text_of(each("link", "link/a")) fails io.Error { reason: :missing, .. }
  expect text_of("new/../vault") fails Problem { .. }
}
