// The registries in demo/. Ann is V7 in January. By June she's S41, and V7 has gone to Cleo.
import ./badge { Badge }
import ./sheets { Sheets }

pub const demo_files = embed "../demo/"

pub fn demo(month: Str) -> Sheets {
  Sheets.filled_by(sheet => {
    (_, contents) = demo_files.first_where(((name, _)) => name == "{month}/{sheet.file_name()}")
      else panic("the demo has every file")
    contents.utf8_lossy()
  })
}

pub const demo_backups = [demo("january"), demo("june")]

// It lists only her latest former identifier.
pub fn june_with_ann_as_t2() -> Sheets {
  var files = Sheets.filled_by(sheet => demo("june").text_of(sheet).replace("S41", "T2"))
  files.former_ids = "volunteer,former_id,issued\nT2,S41,2026-02-15\n"
  files
}

// June, with these rows in former_ids.csv in place of Ann's link.
pub fn june_with_links(rows: Str) -> Sheets {
  Sheets { ..demo("june"), former_ids: "volunteer,former_id,issued\n{rows}" }
}

// These are mistakes to put in place of Ann's link.
pub const missing_link = ""
pub const wrong_link = "V7,V7,2024-03-01\n"  // Ann's link is on Cleo.

// README.md's example of a correction relies on this.
expect demo("mistaken") == june_with_links(wrong_link)

pub fn badge_of(id: Str, issued: Str) -> Badge {
  badge.parse(id, issued) catch e { panic("{e}") }
}
