// Days, and runs of days.
import time

// These stand for the open ends of a run. They're far beyond any date that can be written, so
// adding a breeding limit to one doesn't bring it among real dates.
pub const long_ago = -100_000_000
pub const far_future = 100_000_000

// A count of days from 1970-01-01.
pub type Day = Int where long_ago <= it <= far_future

// The days from `first` to `last`, including both. It's empty if `last` is before `first`.
pub data Span { first: Int, last: Int }

pub const all_time = Span { first: long_ago, last: far_future }

pub fn parse_day(text: Str) -> Day? { (try time.Date.parse(text)).day_number() }

pub fn Span.is_empty(self) -> Bool { @last < @first }

pub fn Span.has_start(self) -> Bool { @first > long_ago / 2 }

pub fn Span.has_end(self) -> Bool { @last < far_future / 2 }

pub spec fn Span.has(self, day: Int) -> Bool { @first <= day <= @last }

pub fn Span.intersection(self, other: Span) -> Span {
  Span { first: max(@first, other.first), last: min(@last, other.last) }
}

// From the first day of either to the last.
pub fn Span.hull(self, other: Span) -> Span {
  Span { first: min(@first, other.first), last: max(@last, other.last) }
}

pub fn Span.overlaps(self, other: Span) -> Bool { not @intersection(other).is_empty() }

pub fn Span.includes(self, other: Span) -> Bool { @first <= other.first and other.last <= @last }

// A set of days. Its spans may overlap, and are in no order.
pub type Days { pub readonly spans: List<Span> }
  claim every span in @spans { span.first <= span.last }

pub spec fn Days.has(self, day: Int) -> Bool {
  any span in @spans { span.has(day) }
}

pub fn Days.new() -> Days { Days { spans: [] } }

pub fn Days.of(span: Span) -> Days {
  claim every day: Int { result.has(day) == span.has(day) }

  var days = Days()
  days.add(span)
  days
}

pub fn Days.is_empty(self) -> Bool {
  claim result == every day: Int { not @has(day) }

  prove if @spans.size > 0 { @has(@spans[0].first) }
  @spans.is_empty()
}

pub fn Days.first(self) -> Int? {
  claim if result is some(first) { @has(first) }
  claim every day: Int {
    if @has(day) { result is some(first) and first <= day }
  }

  @spans.min_by(span => span.first)?.first
}

pub fn Days.add(edit self, span: Span) {
  claim every day: Int { @has(day) == ((old self).has(day) or span.has(day)) }

  if not span.is_empty() { @spans.push(span) }
}

pub fn Days.remove(edit self, gap: Span) {
  claim every day: Int { @has(day) == ((old self).has(day) and not gap.has(day)) }

  if not @spans.any(span => span.overlaps(gap)) { return }
  var kept = Days()
  for span in @spans {
    kept.add(Span { first: span.first, last: min(span.last, gap.first - 1) })
    kept.add(Span { first: max(span.first, gap.last + 1), last: span.last })
  }

  self = kept
}

pub fn Days.within(self, window: Span) -> Days {
  claim every day: Int { result.has(day) == (@has(day) and window.has(day)) }

  var kept = Days()
  for span in @spans { kept.add(span.intersection(window)) }

  kept
}

pub fn Days.overlaps(self, other: Days) -> Bool {
  claim result == any day: Int { @has(day) and other.has(day) }

  for span in @spans {
    if not other.within(span).is_empty() { return true }
  }

  false
}

// The days that come from `least` to `most` days after one of these.
pub fn Days.later_by(self, least: Int, most: Int) -> Days {
  require least <= most
  claim every day: Int {
    result.has(day) == any earlier in day - most..=day - least { @has(earlier) }
  }

  var later = Days()
  for at, span in @spans {
    invariant every day: Int {
      later.has(day) == any done in @spans[..at] { done.first + least <= day <= done.last + most }
    }

    later.add(Span { first: span.first + least, last: span.last + most })
  }

  prove every day: Int {
    later.has(day) == any earlier in day - most..=day - least { @has(earlier) }
  } by {
    has_earlier_day(self, day, least, most)
  }

  later
}

proof fn has_earlier_day(days: Days, day: Int, least: Int, most: Int) {
  require least <= most
  claim (any span in days.spans { span.first + least <= day <= span.last + most })
    == any earlier in day - most..=day - least { days.has(earlier) }

  if days.spans.first_where(span => span.first + least <= day <= span.last + most) is some(span) {
    prove days.has(max(span.first, day - most))
  }
}

pub fn Days.words(self) -> Text {
  var merged = List<Span>()
  for span in @spans.sorted_by(span => span.first) {
    if edit merged.last() is some(previous) and span.first <= previous.last + 1 {
      previous.last = max(previous.last, span.last)
    } else {
      merged.push(span)
    }
  }

  merged.map(span => span.words()).join(", or ")
}

pub fn day_text(day: Int) -> Text {
  if time.DayNumber.of(day) is some(number) { return "{time.Date.from_day_number(number)}" }
  if day < 0 { "before 0000-01-01" } else { "after 9999-12-31" }
}

// Words the span so that it can follow a verb, as in "born on 2024-03-01".
pub fn Span.words(self) -> Text {
  if not @has_start() and not @has_end() { return "at any time" }
  if not @has_start() { return "on or before {day_text(@last)}" }
  if not @has_end() { return "on or after {day_text(@first)}" }
  if @first == @last { return "on {day_text(@first)}" }
  "between {day_text(@first)} and {day_text(@last)}"
}

expect parse_day("1970-01-02") == 1
expect parse_day("2023-02-29") is none
expect Span { first: 0, last: 31 }.words() == "between 1970-01-01 and 1970-02-01"
expect Span { first: 0, last: 0 }.words() == "on 1970-01-01"
expect Span { first: long_ago + 300, last: 0 }.words() == "on or before 1970-01-01"
expect Span { first: 0, last: far_future - 300 }.words() == "on or after 1970-01-01"
expect all_time.words() == "at any time"
expect day_text(-800_000) == "before 0000-01-01"

expect Days {
  spans: [Span { first: 9, last: 9 }, Span { first: 2, last: 3 }, Span { first: 0, last: 1 }],
}.words() == "between 1970-01-01 and 1970-01-04, or on 1970-01-10"
