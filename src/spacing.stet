// Works out whether births can each be given a day in their own range, with every two at least a
// gap apart. They may come in any order.
part room_proof, schedule_proof, spacing_proof, twins_proof

import ./breeding { DayCount }
import ./days { Days, Span }

// Whether `days` gives each birth a day in its range, with every two at least a gap apart.
spec fn is_spacing(days: [Int], ranges: [Span], gap: Int) -> Bool {
  days.size == ranges.size
    and (every at, range in ranges { range.has(days[at]) })
    and every at, day in days {
      every other in days[..at] { day - other >= gap or other - day >= gap }
    }
}

pub spec fn has_spacing(ranges: [Span], gap: Int) -> Bool {
  any days: [Int] { is_spacing(days, ranges, gap) }
}

spec fn avoids(days: [Int], spans: [Span]) -> Bool {
  every day in days { not spans.any(span => span.has(day)) }
}

// The ranges that aren't wholly inside any of the stretches.
pub spec fn outside(ranges: [Span], stretches: [Span]) -> [Span] {
  ranges.filter(range => not stretches.any(stretch => stretch.includes(range)))
}

pub fn can_space(ranges: [Span], gap: DayCount) -> Bool {
  claim result == has_spacing(ranges, gap)

  find_overflow(ranges, [], gap) is none
}

// The stretches of days that have too many ranges inside them. The ranges outside can all be
// spaced, and kept a gap clear of every stretch too, so none of them has a part in the crowding.
pub fn crowded_stretches(ranges: [Span], gap: DayCount) -> List<Span> {
  // Births are called crowded just when they can't all be spaced.
  claim result.is_empty() == has_spacing(ranges, gap)

  // No crowding is missed, however much has been found.
  claim has_spacing(outside(ranges, result), gap)

  var stretches = List<Span>(), rest = copy ranges
  while shortest_overflow(rest, stretches.map(each => reach(each, gap)), gap) is some(found) {
    invariant rest == outside(ranges, stretches)

    spec before = stretches
    var joined = found
    for near in stretches.filter(each => reach(each, gap).overlaps(found)) {
      joined = Span { first: min(joined.first, near.first), last: max(joined.last, near.last) }
    }

    stretches.retain(each => not joined.includes(each))
    stretches.push(joined)
    rest.retain(range => not joined.includes(range))
    proof joining_covers_more(ranges, before, stretches, joined)
  }

  stretches
}

// The days that are less than a gap from some day in the span.
fn reach(span: Span, gap: DayCount) -> Span {
  Span { first: span.first - gap + 1, last: span.last + gap - 1 }
}

// A stretch whose ranges can't be spaced without using a `taken` day, and has no such part.
fn shortest_overflow(ranges: [Span], taken: [Span], gap: DayCount) -> Span? {
  claim (result is none)
    == any days: [Int] { is_spacing(days, ranges, gap) and avoids(days, taken) }

  first = try find_overflow(ranges, taken, gap)
  later = ranges.filter(range => range.first >= first)
  mirrored_last = find_overflow(mirrored(later), mirrored(taken), gap)
    else panic("ranges are just as crowded when time runs backward")
  Span { first, last: -mirrored_last }
}

fn mirrored(spans: [Span]) -> List<Span> {
  spans.map(span => Span { first: -span.last, last: -span.first })
}

// Births that are packed as late as they can go, working back from a deadline.
type Packing {
  deadline: Int,
  next: Int,     // the latest day for one more birth
  passed: Size,  // how many of the closed spans it has left behind
}

// Returns the day of the birth. `closed` is in order of last days, with the latest first.
fn Packing.add_birth(edit self, closed: [Span], gap: DayCount) -> Int {
  claim @next == result - gap and has_added(old self, self, closed, gap)

  var day = @next
  while closed.get(@passed) is some(span) and span.last >= day {
    day = min(day, span.first - 1)
    @passed += 1
  }

  @next = day - gap
  day
}

// Adds the range's birth to each packing whose deadline it has to meet. However the ranges so far
// are spaced, one of their births is on or before the day that this returns.
fn pack(edit packings: List<Packing>, range: Span, closed: [Span], gap: DayCount) -> Int {
  claim has_packed(old packings, packings, range, closed, gap)
  claim is_due(result, packings, range, gap) and is_earliest(result, packings, range, gap)

  var due = range.last
  for edit packing in packings {
    if packing.deadline >= range.last { due = min(due, packing.add_birth(closed, gap)) }
  }

  due
}

fn close(edit closed: List<Span>, days: Span) {
  claim has_closed(old closed, closed, days.first, days.last)

  if days.is_empty() { return }
  closed.insert(closed.partition_point(span => span.last >= days.last), days)
}

// Returns the latest day such that the ranges which begin then or later can't be spaced without
// using a `taken` day. It's none if they all can.
//
// This is the method of forbidden regions, from Garey, Johnson, Simons and Tarjan, "Scheduling
// unit-time tasks with arbitrary release times and deadlines" (1981). It's exact, and quadratic.
fn find_overflow(ranges: [Span], taken: [Span], gap: DayCount) -> Int? {
  claim (result is none)
    == any days: [Int] { is_spacing(days, ranges, gap) and avoids(days, taken) }

  var closed = taken.sorted_by(span => -span.last)
  var packings = ranges.map(range => Packing { deadline: range.last, next: range.last, passed: 0 })
  latest_first = ranges.sorted_by(range => -range.first)
  spec var reached = Int.max_value()
  for at, range in latest_first {
    // Finding nothing means that there's room.
    invariant show_room(packings, latest_first[..at], closed, reached, gap)
    invariant every later in latest_first[at..] { later.first <= reached }

    // Finding something means that there isn't.
    invariant every days: [Int] {
      if is_spacing(days, ranges, gap) and avoids(days, taken) {
        avoids(days, closed) and are_bounds(packings, days, latest_first[..at])
      }
    }

    spec before = packings
    due = pack(edit packings, range, closed, gap)
    prove every days: [Int] {
      if is_spacing(days, ranges, gap) and avoids(days, taken) {
        are_bounds(packings, days, latest_first[..at + 1])
          and due >= range.first
          and every day in days { not (due - gap < day < range.first) }
      }
    } by {
      packing_keeps_bounds(before, packings, days, ranges, latest_first, at, closed, gap)
      a_birth_is_due(due, before, packings, days, ranges, latest_first, at, closed, gap)
    }

    if due < range.first { return range.first }

    // A birth just before these ranges would be too close to that one.
    spec was_closed = closed
    close(edit closed, Span { first: due - gap + 1, last: range.first - 1 })
    proof packing_shows_room(
      before,
      packings,
      latest_first[..at],
      range,
      due,
      was_closed,
      closed,
      reached,
      gap,
    )
    prove latest_first[..at + 1] == latest_first[..at] + [range]
    spec reached = range.first
  }

  proof packings_show_a_spacing(packings, ranges, latest_first, taken, closed, reached, gap)
  none
}

// If two births are each less than a gap from the one in the middle, all three are one calving.
spec fn are_one_calving_or_apart(first: Int, middle: Int, last: Int, gap: Int) -> Bool {
  middle - first >= gap or last - middle >= gap or last - first <= 1
}

// Whether each range has one of these days, and they make up calvings that are a gap apart. A
// calving takes one day, or two in a row.
spec fn are_calvings(days: [Int], ranges: [Span], gap: Int) -> Bool {
  opaque
  (every range in ranges {
    any day in days { range.has(day) }
  })
    and every first in days {
      every middle in days {
        every last in days { are_one_calving_or_apart(first, middle, last, gap) }
      }
    }
}

pub spec fn has_calvings(ranges: [Span], gap: Int) -> Bool {
  any days: [Int] { are_calvings(days, ranges, gap) }
}

// The days on which the latest calving could have ended, by how long it took.
type Ends {
  one_day: Days = Days(),
  two_days: Days = Days(),
  free_from: Int = Int.min_value(),  // the first day for another calving
}

// The birth is part of the latest calving, which may run past midnight for it, or else of a new
// one. Returns false if it can be neither.
fn Ends.add_birth(edit self, range: Span, gap: DayCount) -> Bool {
  claim has_calved(old self, self, range, gap, result)

  if not @one_day.within(Span { first: range.first - 1, last: range.first - 1 }).is_empty() {
    @two_days.add(Span { first: range.first, last: range.first })
  }

  @two_days = @two_days.within(range)
  @one_day = @one_day.within(range)
  @one_day.add(Span { ..range, first: max(range.first, @free_from) })
  earliest = [@one_day.first(), @two_days.first()].filter_map(day => day).min() else return false
  @free_from = earliest + gap
  true
}

// The same as `can_space`, if any of the births may be twins.
pub fn can_space_as_twins(ranges: [Span], gap: DayCount) -> Bool {
  claim result == has_calvings(ranges, gap)

  var ends = Ends {}
  sorted = ranges.sorted_by(range => range.last)
  proof no_births_are_possible(ends, gap)
  for at, range in sorted {
    // Only real calvings are kept, and none that's needed is dropped.
    invariant are_possible(ends, sorted[..at], gap)
    invariant every days: [Int] {
      if are_calvings(days, ranges, gap) { follows(ends, days, sorted.get(at - 1)?.last, gap) }
    }

    spec before = ends
    fits = ends.add_birth(range, gap)
    prove every days: [Int] {
      if are_calvings(days, ranges, gap) { fits and follows(ends, days, range.last, gap) }
    } by {
      ends_follow_calvings(before, ends, days, ranges, sorted.get(at - 1)?.last, range, gap, fits)
    }

    if not fits { return false }
    proof ends_stay_possible(before, ends, sorted[..at], range, gap)
  }

  proof ends_show_calvings(ends, sorted, ranges, gap)
  true
}
