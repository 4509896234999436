// Where animals were, and when two of them could have met.
import ./days { Day, Days, Span, far_future, long_ago }

// A position in the herd's list of paddocks.
pub type PaddockId = distinct Int

// A row of movements.csv. A move to no paddock says that the animal's whereabouts are unknown.
pub data Move { day: Day, paddock: PaddockId?, line: Int }

// `move` is none for the time before the animal's first.
pub data Stay { days: Span, move: Move? }

pub fn Stay.paddock(self) -> PaddockId? { (try @move).paddock }

// Whether the records put another animal in this very paddock, on some day in the window.
pub fn Stay.is_shared(self, others: [Stay], window: Span) -> Bool {
  days = @days.intersection(window)
  @paddock() is not none
    and not days.is_empty()
    and others.any(other => other.days.overlaps(days) and other.paddock() == @paddock())
}

// Whether the animal could still be where it was on the day `since`, as no move comes between.
spec fn is_unmoved(moves: [Move], since: Int, day: Int) -> Bool {
  since <= day <= far_future and every move in moves { not (since < move.day < day) }
}

// Whether the stay lasts from its move to the next, or else until the first.
spec fn is_stay_of(stay: Stay, moves: [Move]) -> Bool {
  if stay.move is some(move) {
    moves.has(move) and every day: Int { stay.days.has(day) == is_unmoved(moves, move.day, day) }
  } else {
    every day: Int {
      stay.days.has(day) == (day >= long_ago and is_unmoved(moves, long_ago - 1, day))
    }
  }
}

// Whether this is the first day after `since` that has a move.
spec fn is_next_day(next: Int, moves: [Move], since: Int) -> Bool {
  (next == far_future or (next > since and any move in moves { move.day == next }))
    and every move in moves { not (since < move.day < next) }
}

// Turns one animal's moves, in any order, into stays that cover all time. On the day of a move it
// was in both paddocks. Moves on the same day have no order, so each lasts until a later day's.
pub fn stays_of(moves: [Move]) -> List<Stay> {
  claim every stay in result { is_stay_of(stay, moves) }

  // No move is lost, and nor is the time before the first, when the animal could be anywhere.
  claim every move in moves { result.any(stay => stay.move == move) }
  claim result.any(stay => stay.move is none)

  // No day is left out, which would keep the animal from meeting any other.
  claim every day: Day { result.any(stay => stay.days.has(day)) }

  var stays = List<Stay>(), until = far_future, earliest = far_future
  sorted = moves.sorted_by(move => move.day)
  for at, move in reverse sorted {
    invariant earliest == (sorted.get(at)?.day else far_future)
      and is_next_day(until, moves, earliest)
    invariant every day: Day {
      if day > earliest { stays.any(stay => stay.days.has(day)) }
    }

    invariant every stay in stays { is_stay_of(stay, moves) }
    invariant every done in sorted[at..] { stays.any(stay => stay.move == done) }

    if move.day < earliest { until = replace(edit earliest, move.day) }
    stays.push(Stay { days: Span { first: move.day, last: until }, move })
  }

  stays.push(Stay { days: Span { first: long_ago, last: earliest }, move: none })
  stays.reversed()
}

spec fn are_apart(one: Stay, other: Stay) -> Bool {
  one.move is some(Move { paddock: some(here), .. })
    and other.move is some(Move { paddock: some(there), .. })
    and here != there
}

spec fn could_visit(stay: Stay, others: [Stay], day: Int) -> Bool {
  stay.days.has(day) and any other in others { other.days.has(day) and not are_apart(stay, other) }
}

// Two animals could have met unless the records put them in different paddocks.
pub spec fn could_meet(one: [Stay], other: [Stay], day: Int) -> Bool {
  any stay in one { could_visit(stay, other, day) }
}

pub fn meetings(one: [Stay], other: [Stay], window: Span) -> Days {
  claim every day: Int {
    result.has(day) == (window.has(day) and could_meet(one, other, day))
  }

  var days = Days()
  for stay in one {
    if stay.days.overlaps(window) { add_visits(edit days, stay, other, window) }
  }

  days
}

fn add_visits(edit days: Days, stay: Stay, others: [Stay], window: Span) {
  claim every day: Int {
    days.has(day) == ((old days).has(day) or (window.has(day) and could_visit(stay, others, day)))
  }

  for other in others {
    if stay.paddock() is some(here) and other.paddock() is some(there) and here != there {
      continue
    }

    days.add(window.intersection(stay.days).intersection(other.days))
  }
}
