// An identifier can be recycled, so it names one person only together with its time of issue.
import time
import ./problem { Problem }

pub data Badge { id: Text, issued: Moment }

// A volunteer's present badge, and then any former ones.
pub type History = List<Badge> where it.size > 0

// The time is an RFC 3339 timestamp, or a date, which stands for its first moment in UTC.
pub fn parse(id: Str, time_of_issue: Str) -> Badge {
  if id.is_blank() { fail Problem("the identifier is blank") }
  if id != id.trim() { fail Problem("the identifier has spaces around it") }
  issued = time.Date.parse(time_of_issue)?.start_of_day()
    else time.parse(time_of_issue)
    else fail Problem("issued has to be like 2024-03-01 or 2024-03-01T09:30:00Z")
  Badge { id, issued }
}

pub fn Badge.describe(self) -> Text {
  day = time.date(@issued)
  if day.start_of_day() == @issued { "{@id} issued {day}" } else { "{@id} issued {@issued}" }
}

pub fn describe_all(badges: [Badge]) -> Text { badges.map(held => held.describe()).join(", ") }

expect parse("V7", "2024-03-01") == parse("V7", "2024-03-01T02:00:00+02:00")
expect parse("V7", "2024-03-01") != parse("V7", "2024-03-01T09:30:00Z")
expect parse("V7", each("", "1/3/24", "2024-02-30")) fails Problem { .. }

test "a time of issue is shown in a form that can be typed back" {
  text = each("2024-03-01", "2024-03-01T09:30:00.250Z", "0000-01-01", "9999-12-31")
  expect parse("V7", text).describe() == "V7 issued {text}"
}
