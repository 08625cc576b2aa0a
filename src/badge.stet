// An identifier can be recycled, so it names one person only together with its time of issue.
import time

pub data Badge { id: Text, issued: Moment }

// A volunteer's present badge, and then any former ones.
pub type History = List<Badge> where it.size > 0

// Reads a date, which stands for its first moment in UTC, or an RFC 3339 timestamp.
pub fn parse_issued(text: Str) -> Moment? {
  time.Date.parse(text)?.start_of_day() else time.parse(text)
}

pub fn Badge.describe(self) -> Text {
  day = time.date(@issued)
  if day.start_of_day() == @issued { "{@id} issued {day}" } else { "{@id} issued {@issued}" }
}

expect parse_issued("2024-03-01") == parse_issued("2024-03-01T02:00:00+02:00")
expect parse_issued("2024-03-01") != parse_issued("2024-03-01T09:30:00Z")
expect parse_issued(each("", "1/3/24", "2024-02-30")) is none

test "a time of issue is shown in a form that can be typed back" {
  text = each("2024-03-01", "2024-03-01T09:30:00.250Z", "0000-01-01", "9999-12-31")
  issued = parse_issued(text) else panic("that's a time")
  expect Badge { id: "V7", issued }.describe() == "V7 issued {text}"
}
