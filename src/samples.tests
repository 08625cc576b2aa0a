// The registries in demo/. Ann is V7 in January. By June she's S41, and V7 has gone to Cleo.
import ./badge { Badge }
import ./sheets { Sheets }

pub const demo_files = embed "../demo/"

pub fn demo(month: Str) -> Sheets {
  Sheets.filled_by(sheet => {
    (_, contents) = demo_files.first_where(((name, _)) => name == "{month}/{sheet.file_name()}")
      else panic("the demo has every file")
    contents.utf8_lossy()
  })
}

pub fn badge_of(id: Str, issued: Str) -> Badge {
  badge.parse(id, issued) catch e { panic("{e}") }
}
