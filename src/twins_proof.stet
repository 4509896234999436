// Why `can_space_as_twins` is exact. Each day that it keeps ends some way to calve the ranges so
// far. And in any way to calve them all, it keeps the latest calving that those ranges could be in.
part of spacing

// Whether the latest of these calvings is on the days from `first` to `last`.
spec fn ends_with(days: [Int], first: Int, last: Int, gap: Int) -> Bool {
  every day in days { first <= day <= last or day <= first - gap }
}

// Whether the ranges can be calved so that the latest calving is from `first` to `last`.
spec fn can_end_with(ranges: [Span], first: Int, last: Int, gap: Int) -> Bool {
  opaque
  any days: [Int] {
    days.size <= ranges.size
      and are_calvings(days, ranges, gap)
      and ends_with(days, first, last, gap)
  }
}

// Every day that's kept is a way to calve the ranges that are done.
spec fn are_possible(ends: Ends, done: [Span], gap: Int) -> Bool {
  opaque
  (every day: Int {
    if ends.one_day.has(day) { can_end_with(done, day, day, gap) }
  })
    and (every day: Int {
      if ends.two_days.has(day) { can_end_with(done, day - 1, day, gap) }
    })
    and every day: Int {
      if day >= ends.free_from { can_end_with(done, day, day, gap) }
    }
}

// What `Ends.add_birth` did.
spec fn has_calved(before: Ends, after: Ends, range: Span, gap: Int, is_any_left: Bool) -> Bool {
  (every day: Int {
    after.one_day.has(day)
      == (range.has(day) and (before.one_day.has(day) or day >= before.free_from))
  })
    and (every day: Int {
      after.two_days.has(day)
        == (range.has(day)
          and (before.two_days.has(day) or (day == range.first and before.one_day.has(day - 1))))
    })
    and (if is_any_left { after.has(after.free_from - gap) })
    and every day: Int {
      if after.has(day) { is_any_left and day >= after.free_from - gap }
    }
}

spec fn Ends.has(self, day: Int) -> Bool { @one_day.has(day) or @two_days.has(day) }

proof fn no_births_are_possible(ends: Ends, gap: DayCount) { claim are_possible(ends, [], gap) }

proof fn a_day_joins_the_calving(
  days: [Int],
  done: [Span],
  range: Span,
  first: Int,
  last: Int,
  gap: DayCount,
) {
  require are_calvings(days, done, gap), ends_with(days, first, last, gap)
  require range.has(last), last - 1 <= first <= last
  claim are_calvings(days + [last], done + [range], gap)
    and ends_with(days + [last], first, last, gap)
}

proof fn a_birth_joins_the_calving(
  done: [Span],
  range: Span,
  first: Int,
  last: Int,
  gap: DayCount,
) {
  require done.size < 1 << 48, last - 1 <= first <= last
  claim if range.has(last) and can_end_with(done, first, last, gap) {
    can_end_with(done + [range], first, last, gap)
  }

  prove every days: [Int] {
    if range.has(last)
        and days.size <= done.size
        and are_calvings(days, done, gap)
        and ends_with(days, first, last, gap) {
      can_end_with(done + [range], first, last, gap)
    }
  } by {
    a_day_joins_the_calving(days, done, range, first, last, gap)
  }
}

proof fn a_calving_may_end_later(
  done: [Span],
  first: Int,
  last: Int,
  new_first: Int,
  new_last: Int,
  gap: DayCount,
) {
  require first <= last
  claim if can_end_with(done, first, last, gap)
      and (new_first >= last + gap or (new_first == first and new_last >= last)) {
    can_end_with(done, new_first, new_last, gap)
  }
}

proof fn ends_stay_possible(before: Ends, after: Ends, done: [Span], range: Span, gap: DayCount) {
  require done.size < 1 << 48,
    are_possible(before, done, gap),
    has_calved(before, after, range, gap, true)
  claim are_possible(after, done + [range], gap)

  all = done + [range]
  prove every day: Int {
    if after.one_day.has(day) { can_end_with(all, day, day, gap) }
  } by {
    a_birth_joins_the_calving(done, range, day, day, gap)
  }

  prove every day: Int {
    if after.two_days.has(day) { can_end_with(all, day - 1, day, gap) }
  } by {
    a_calving_may_end_later(done, day - 1, day - 1, day - 1, day, gap)
  }
}

proof fn ends_show_calvings(ends: Ends, sorted: [Span], ranges: [Span], gap: DayCount) {
  require are_possible(ends, sorted, gap), is_permutation(sorted, ranges)
  claim has_calvings(ranges, gap)

  prove can_end_with(sorted, ends.free_from, ends.free_from, gap)
}

// The latest of the days that's on or before the deadline.
spec fn latest_by(days: [Int], deadline: Int) -> Int? {
  claim if result is none {
    every day in days { day > deadline }
  }

  claim if result is some(latest) {
    days.has(latest)
      and latest <= deadline
      and every day in days { day <= latest or day > deadline }
  }

  day = try days.last()
  other = latest_by(days[..days.size - 1], deadline)
  if day > deadline or (other is some(latest) and latest >= day) { other } else { day }
}

// Whether it has kept the calving that this day is in.
spec fn keeps(ends: Ends, days: [Int], day: Int, gap: Int) -> Bool {
  ends.free_from <= day + gap
    and (ends.one_day.has(day)
      or (gap > 1 and days.has(day - 1) and (ends.two_days.has(day) or ends.one_day.has(day - 1))))
}

// `deadline` is the last day of the latest range that's done, if any is.
spec fn follows(ends: Ends, days: [Int], deadline: Int?, gap: Int) -> Bool {
  opaque
  last = deadline else return ends.free_from == Int.min_value()
  latest_by(days, last) is some(day) and keeps(ends, days, day, gap)
}

proof fn ends_follow_calvings(
  before: Ends,
  after: Ends,
  days: [Int],
  ranges: [Span],
  deadline: Int?,
  range: Span,
  gap: DayCount,
  is_any_left: Bool,
) {
  require are_calvings(days, ranges, gap), ranges.has(range), follows(before, days, deadline, gap)
  require has_calved(before, after, range, gap, is_any_left),
    (deadline else range.last) <= range.last
  claim is_any_left and follows(after, days, range.last, gap)

  day = latest_by(days, range.last) else 0
  if deadline is some(last) and latest_by(days, last) is some(previous) {
    prove keeps(before, days, previous, gap) and previous <= day
  }
}
