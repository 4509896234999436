// Why `find_overflow` finds nothing if the births can be spaced. No spacing has more births between
// a packing's next day and its deadline than the packing has been given. So once it's given
// another, one of them has to be on or before the day that it finds.
part of spacing

// The births after one day, up to and including another.
spec fn births(days: [Int], after: Int, last: Int) -> Int { days.count(day => after < day <= last) }

spec fn ending_by(ranges: [Span], deadline: Int) -> Int {
  ranges.count(range => range.last <= deadline)
}

spec fn inside(ranges: [Span], first: Int, last: Int) -> Int {
  ranges.count(range => first <= range.first and range.last <= last)
}

spec fn are_bounds(packings: [Packing], days: [Int], done: [Span]) -> Bool {
  every packing in packings {
    births(days, packing.next, packing.deadline) <= ending_by(done, packing.deadline)
  }
}

spec fn are_closed(after: Int, last: Int, closed: [Span]) -> Bool {
  every day: Int {
    if after < day <= last { closed.any(span => span.has(day)) }
  }
}

spec fn has_added(before: Packing, after: Packing, closed: [Span], gap: Int) -> Bool {
  after.deadline == before.deadline
    and are_closed(after.next + gap, before.next, closed)
    and has_skipped(before, after, closed, gap)
}

spec fn has_packed_one(
  before: Packing,
  after: Packing,
  range: Span,
  closed: [Span],
  gap: Int,
) -> Bool {
  if before.deadline >= range.last {
    has_added(before, after, closed, gap)
  } else {
    after == before
  }
}

spec fn has_packed(
  before: [Packing],
  after: [Packing],
  range: Span,
  closed: [Span],
  gap: Int,
) -> Bool {
  after.size == before.size
    and every at in 0..after.size { has_packed_one(before[at], after[at], range, closed, gap) }
}

spec fn is_due(due: Int, packings: [Packing], range: Span, gap: Int) -> Bool {
  due == range.last
    or any packing in packings { packing.deadline >= range.last and due == packing.next + gap }
}

proof fn births_split(days: [Int], after: Int, middle: Int, last: Int) {
  claim births(days, after, last) <= births(days, after, middle) + births(days, middle, last)
}

proof fn one_birth_in_a_gap(days: [Int], ranges: [Span], after: Int, gap: Int) {
  require is_spacing(days, ranges, gap)
  claim births(days, after, after + gap) <= 1

  if days.size > 0 {
    one_birth_in_a_gap(days[..days.size - 1], ranges[..days.size - 1], after, gap)
  }
}

proof fn a_birth_for_each_range(days: [Int], ranges: [Span], first: Int, last: Int, gap: Int) {
  require is_spacing(days, ranges, gap)
  claim inside(ranges, first, last) <= births(days, first - 1, last)

  if days.size > 0 {
    a_birth_for_each_range(days[..days.size - 1], ranges[..days.size - 1], first, last, gap)
  }
}

proof fn packing_keeps_bounds(
  before: [Packing],
  after: [Packing],
  days: [Int],
  ranges: [Span],
  sorted: [Span],
  at: Int,
  closed: [Span],
  gap: Int,
) {
  require 0 <= at < sorted.size, is_spacing(days, ranges, gap), avoids(days, closed)
  require are_bounds(before, days, sorted[..at]), has_packed(before, after, sorted[at], closed, gap)
  claim are_bounds(after, days, sorted[..at + 1])

  prove every i in 0..after.size {
    births(days, after[i].next, after[i].deadline) <= ending_by(sorted[..at + 1], after[i].deadline)
  } by {
    births_split(days, after[i].next, after[i].next + gap, after[i].deadline)
    births_split(days, after[i].next + gap, before[i].next, after[i].deadline)
    one_birth_in_a_gap(days, ranges, after[i].next, gap)
    prove if before[i].deadline >= sorted[at].last {
      births(days, after[i].next + gap, before[i].next) == 0
    }
  }
}

proof fn done_are_inside(ranges: [Span], sorted: [Span], done: Int, first: Int, deadline: Int) {
  require is_permutation(sorted, ranges), 0 <= done <= sorted.size
  require every range in sorted[..done] { range.first >= first }
  claim ending_by(sorted[..done], deadline) <= inside(ranges, first, deadline)

  prove ending_by(sorted[..done], deadline) == inside(sorted[..done], first, deadline)
}

proof fn a_birth_is_due(
  due: Int,
  before: [Packing],
  after: [Packing],
  days: [Int],
  ranges: [Span],
  sorted: [Span],
  at: Int,
  closed: [Span],
  gap: Int,
) {
  require 0 <= at < sorted.size, is_spacing(days, ranges, gap), avoids(days, closed)
  require are_bounds(before, days, sorted[..at]), has_packed(before, after, sorted[at], closed, gap)
  require is_permutation(sorted, ranges), is_due(due, after, sorted[at], gap)
  require every range in sorted[..at + 1] { range.first >= sorted[at].first }
  claim due >= sorted[at].first
  claim every day in days { not (due - gap < day < sorted[at].first) }

  range = sorted[at]
  prove every i in 0..after.size {
    if after[i].deadline >= range.last { births(days, range.first - 1, after[i].next + gap) >= 1 }
  } by {
    prove has_packed_one(before[i], after[i], range, closed, gap)
    prove births(days, after[i].next + gap, before[i].next) == 0
    births_split(days, after[i].next + gap, before[i].next, after[i].deadline)
    births_split(days, range.first - 1, after[i].next + gap, after[i].deadline)
    done_are_inside(ranges, sorted, at + 1, range.first, after[i].deadline)
    a_birth_for_each_range(days, ranges, range.first, after[i].deadline, gap)
  }
}

proof fn joining_covers_more(ranges: [Span], before: [Span], after: [Span], joined: Span) {
  require after == before.filter(each => not joined.includes(each)) + [joined]
  claim outside(ranges, after)
    == outside(ranges, before).filter(range => not joined.includes(range))

  prove every range in ranges {
    after.any(stretch => stretch.includes(range))
      == (joined.includes(range) or before.any(stretch => stretch.includes(range)))
  }
}
