// Why the births can be spaced if `find_overflow` finds nothing. Its packings show that there's
// room before each deadline, even after a birth on any day that it left open. So it's safe to go
// through the open days in order, and give each to the birth that's most urgent.
part of spacing

spec fn is_open(day: Int, closed: [Span]) -> Bool { not closed.any(span => span.has(day)) }

// How many births fit on the open days from `first` to `last`.
spec fn room(first: Int, last: Int, closed: [Span], gap: DayCount) -> Int {
  decreases max(last - first + 1, 0)
  claim result >= 0

  if first > last { return 0 }
  if is_open(first, closed) { return 1 + room(first + gap, last, closed, gap) }
  room(first + 1, last, closed, gap)
}

proof fn room_shrinks(first: Int, later: Int, last: Int, closed: [Span], gap: DayCount) {
  decreases max(last - first + 1, 0) + max(last - later + 1, 0)
  claim if first <= later {
    room(later, last, closed, gap) <= room(first, last, closed, gap)
  }

  if first < later <= last {
    if not is_open(first, closed) {
      room_shrinks(first + 1, later, last, closed, gap)
    } else if not is_open(later, closed) {
      room_shrinks(first, later + 1, last, closed, gap)
    } else {
      room_shrinks(first + gap, later + gap, last, closed, gap)
    }
  }
}

// There's room for the ranges from this day to the deadline. If the day is open, a birth on it
// leaves room for those that begin later.
spec fn has_room_at(
  day: Int,
  ranges: [Span],
  deadline: Int,
  closed: [Span],
  gap: DayCount,
) -> Bool {
  inside(ranges, day, deadline) <= room(day, deadline, closed, gap)
    and if is_open(day, closed) {
      inside(ranges, day + 1, deadline) <= room(day + gap, deadline, closed, gap)
    }
}

spec fn has_room(ranges: [Span], deadline: Int, closed: [Span], gap: DayCount) -> Bool {
  opaque
  every day: Int { has_room_at(day, ranges, deadline, closed, gap) }
}

// Of the ranges that have begun by this day, the one that ends first.
spec fn most_urgent(ranges: [Span], day: Int) -> Int? {
  claim if result is none {
    every range in ranges { range.first > day }
  }

  claim if result is some(at) {
    0 <= at < ranges.size
      and ranges[at].first <= day
      and every range in ranges { range.first > day or range.last >= ranges[at].last }
  }

  range = try ranges.last()
  other = most_urgent(ranges[..ranges.size - 1], day)
  if range.first > day or (other is some(at) and ranges[at].last <= range.last) { return other }
  ranges.size - 1
}

// Gives each range a day, from this one on.
spec fn schedule(ranges: [Span], day: Int, closed: [Span], gap: DayCount) -> [Int] {
  decreases max(Int.max_value() - day + 1, 0)
  claim result.size == ranges.size

  if ranges.is_empty() or day > Int.max_value() { return ranges.map(_ => day) }
  if is_open(day, closed) and most_urgent(ranges, day) is some(at) {
    others = schedule(ranges.without(at), day + gap, closed, gap)
    return others[..at] + [day] + others[at..]
  }

  schedule(ranges, day + 1, closed, gap)
}

spec fn can_start(ranges: [Span], day: Int, closed: [Span], gap: DayCount) -> Bool {
  every range in ranges {
    has_room(ranges, range.last, closed, gap)
      and ending_by(ranges, range.last) <= room(day, range.last, closed, gap)
  }
}

spec fn is_schedule(days: [Int], ranges: [Span], from: Int, closed: [Span], gap: DayCount) -> Bool {
  is_spacing(days, ranges, gap) and every day in days { day >= from and is_open(day, closed) }
}

proof fn fewer_have_room(ranges: [Span], at: Int, deadline: Int, closed: [Span], gap: DayCount) {
  require 0 <= at < ranges.size, has_room(ranges, deadline, closed, gap)
  claim has_room(ranges.without(at), deadline, closed, gap)
}

proof fn a_birth_keeps_room(ranges: [Span], at: Int, day: Int, closed: [Span], gap: DayCount) {
  require can_start(ranges, day, closed, gap), is_open(day, closed), most_urgent(ranges, day) == at
  claim can_start(ranges.without(at), day + gap, closed, gap)

  others = ranges.without(at)
  prove every range in ranges {
    has_room(others, range.last, closed, gap)
      and ending_by(others, range.last) <= room(day + gap, range.last, closed, gap)
  } by {
    fewer_have_room(ranges, at, range.last, closed, gap)

    // A range that ends before the most urgent one hasn't begun, and an open day leaves it room.
    prove if range.last < ranges[at].last {
      ending_by(ranges, range.last) == inside(ranges, day + 1, range.last)
    }
  }
}

proof fn the_schedule_works(ranges: [Span], day: Int, closed: [Span], gap: DayCount) {
  require day >= Int.min_value(), can_start(ranges, day, closed, gap)
  decreases max(Int.max_value() - day + 1, 0)
  claim is_schedule(schedule(ranges, day, closed, gap), ranges, day, closed, gap)

  if not ranges.is_empty() {
    if is_open(day, closed) and most_urgent(ranges, day) is some(at) {
      a_birth_keeps_room(ranges, at, day, closed, gap)
      the_schedule_works(ranges.without(at), day + gap, closed, gap)
    } else {
      the_schedule_works(ranges, day + 1, closed, gap)
    }
  }
}

proof fn room_is_enough(ranges: [Span], taken: [Span], closed: [Span], gap: DayCount) {
  require every range in ranges { has_room(ranges, range.last, closed, gap) }
  require every day: Int { is_open(day, taken) or not is_open(day, closed) }
  claim any days: [Int] { is_spacing(days, ranges, gap) and avoids(days, taken) }

  the_schedule_works(ranges, Int.min_value(), closed, gap)
}
