// Why there's room before each deadline if `find_overflow` finds nothing. A packing only gives
// births open days, and the days that are closed afterward are all earlier than those.
part of spacing

// What `add_birth` did: it passed just the closed spans that reach the birth's day or later.
spec fn has_skipped(before: Packing, after: Packing, closed: [Span], gap: Int) -> Bool {
  opaque
  day = after.next + gap
  day <= before.next
    and before.passed <= after.passed <= max(before.passed, closed.size)
    and (after.passed >= closed.size or closed[after.passed].last < day)
    and every at, span in closed {
      if before.passed <= at < after.passed { span.first > day and span.last >= day }
    }
}

spec fn is_latest_first(closed: [Span]) -> Bool {
  every at, span in closed {
    every earlier in closed[..at] { earlier.last >= span.last }
  }
}

// The spans that a packing has passed are behind it. `reached` is where the latest range began.
spec fn is_on_track(packing: Packing, closed: [Span], reached: Int) -> Bool {
  packing.next <= packing.deadline
    and packing.passed <= closed.size
    and every span in closed[..packing.passed] {
      span.first > packing.next and span.last >= reached
    }
}

// Whether `final` closes all that `closed` does, and no other day from `reached` on.
spec fn may_become(closed: [Span], final: [Span], reached: Int) -> Bool {
  opaque
  every day: Int {
    if is_open(day, closed) {
      day < reached or is_open(day, final)
    } else {
      not is_open(day, final)
    }
  }
}

spec fn shows_room(packing: Packing, done: [Span], final: [Span], gap: DayCount) -> Bool {
  opaque
  ending_by(done, packing.deadline) <= room(packing.next + gap, packing.deadline, final, gap)
    and has_room(done, packing.deadline, final, gap)
}

// The packings show room for the ranges that are done, whichever earlier days are closed later.
spec fn show_room(
  packings: [Packing],
  done: [Span],
  closed: [Span],
  reached: Int,
  gap: DayCount,
) -> Bool {
  opaque
  is_latest_first(closed)
    and (every packing in packings { is_on_track(packing, closed, reached) })
    and every final: [Span] {
      if may_become(closed, final, reached) {
        every packing in packings { shows_room(packing, done, final, gap) }
      }
    }
}

// What `close` did.
spec fn has_closed(before: [Span], after: [Span], first: Int, last: Int) -> Bool {
  opaque
  after.size >= before.size
    and (every day: Int {
      is_open(day, after) == (is_open(day, before) and not (first <= day <= last))
    })
    and if is_latest_first(before) {
      is_latest_first(after) and every at, span in before {
        if span.last >= last { after[at] == span }
      }
    }
}

proof fn a_birth_shows_room(
  before: Packing,
  after: Packing,
  done: [Span],
  range: Span,
  final: [Span],
  gap: DayCount,
) {
  require shows_room(before, done, final, gap), after.deadline == before.deadline
  require range.first <= after.next + gap <= before.next <= before.deadline,
    is_open(after.next + gap, final)
  require every day: Int {
    if after.next < day < range.first { not is_open(day, final) }
  }

  claim shows_room(after, done + [range], final, gap)

  (born, deadline, all) = (after.next + gap, after.deadline, done + [range])
  room_shrinks(born + gap, before.next + gap, deadline, final, gap)
  prove every day: Int { has_room_at(day, all, deadline, final, gap) } by {
    room_shrinks(day, born, deadline, final, gap)
    room_shrinks(day + gap, born, deadline, final, gap)
    prove inside(all, day, deadline) <= ending_by(all, deadline)
  }
}

proof fn a_birth_is_on_an_open_day(
  before: Packing,
  after: Packing,
  closed: [Span],
  reached: Int,
  gap: DayCount,
) {
  require is_latest_first(closed), is_on_track(before, closed, reached)
  require has_skipped(before, after, closed, gap),
    after.deadline == before.deadline,
    after.next + gap >= reached
  claim is_open(after.next + gap, closed) and after.next + gap <= before.next
  claim is_on_track(after, closed, reached)
}

proof fn packing_shows_room(
  before: [Packing],
  after: [Packing],
  done: [Span],
  range: Span,
  due: Int,
  was_closed: [Span],
  closed: [Span],
  reached: Int,
  gap: DayCount,
) {
  require show_room(before, done, was_closed, reached, gap), range.first <= min(reached, due)
  require has_packed(before, after, range, was_closed, gap), is_earliest(due, after, range, gap)
  require has_closed(was_closed, closed, due - gap + 1, range.first - 1)
  claim show_room(after, done + [range], closed, range.first, gap)

  prove every final: [Span] {
    if may_become(closed, final, range.first) {
      every i in 0..after.size { shows_room(after[i], done + [range], final, gap) }
    }
  } by {
    prove every i in 0..after.size { shows_room(after[i], done + [range], final, gap) } by {
      prove shows_room(before[i], done, final, gap)
      if before[i].deadline >= range.last {
        a_birth_is_on_an_open_day(before[i], after[i], was_closed, range.first, gap)
        a_birth_shows_room(before[i], after[i], done, range, final, gap)
      }
    }
  }
}

proof fn packings_show_a_spacing(
  packings: [Packing],
  ranges: [Span],
  sorted: [Span],
  taken: [Span],
  closed: [Span],
  reached: Int,
  gap: DayCount,
) {
  require show_room(packings, sorted, closed, reached, gap), is_permutation(sorted, ranges)
  require has_deadlines(packings, ranges), closed.size <= 1 << 48, ranges.size <= 1 << 48
  require every day: Int { is_open(day, taken) or not is_open(day, closed) }
  claim any days: [Int] { is_spacing(days, ranges, gap) and avoids(days, taken) }

  prove may_become(closed, closed, reached)
  prove every at, range in ranges { has_room(ranges, range.last, closed, gap) } by {
    prove shows_room(packings[at], sorted, closed, gap)
  }

  room_is_enough(ranges, taken, closed, gap)
}

spec fn has_deadlines(packings: [Packing], ranges: [Span]) -> Bool {
  packings.size == ranges.size and every at, range in ranges { packings[at].deadline == range.last }
}

spec fn is_earliest(due: Int, packings: [Packing], range: Span, gap: Int) -> Bool {
  every packing in packings {
    if packing.deadline >= range.last { due <= packing.next + gap }
  }
}
