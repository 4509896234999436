// Days, and runs of days.
import time

// These stand for the open ends of a run. They're far beyond any date that can be written, so
// adding a breeding limit to one doesn't bring it among real dates.
pub const long_ago = -100_000_000
pub const far_future = 100_000_000

// A count of days from 1970-01-01.
pub type Day = Int where long_ago <= it <= far_future

// The days from `first` to `last`, including both. It's empty if `last` is before `first`.
pub data Span { first: Int, last: Int }

pub const all_time = Span { first: long_ago, last: far_future }

pub fn parse_day(text: Str) -> Day? { (try time.Date.parse(text)).day_number() }

pub fn Span.is_empty(self) -> Bool { @last < @first }

fn day_text(day: Int) -> Text {
  if time.DayNumber.of(day) is some(number) { return "{time.Date.from_day_number(number)}" }
  if day < 0 { "before 0000-01-01" } else { "after 9999-12-31" }
}

// Words the span so that it can follow a verb, as in "born on 2024-03-01".
pub fn Span.words(self) -> Text {
  has_start = @first > long_ago / 2
  has_end = @last < far_future / 2
  if not has_start and not has_end { return "at any time" }
  if not has_start { return "on or before {day_text(@last)}" }
  if not has_end { return "on or after {day_text(@first)}" }
  if @first == @last { return "on {day_text(@first)}" }
  "between {day_text(@first)} and {day_text(@last)}"
}

expect parse_day("1970-01-02") == 1
expect parse_day("2023-02-29") is none
expect Span { first: 0, last: 31 }.words() == "between 1970-01-01 and 1970-02-01"
expect Span { first: 0, last: 0 }.words() == "on 1970-01-01"
expect Span { first: long_ago + 300, last: 0 }.words() == "on or before 1970-01-01"
expect Span { first: 0, last: far_future - 300 }.words() == "on or after 1970-01-01"
expect all_time.words() == "at any time"
expect day_text(-800_000) == "before 0000-01-01"
