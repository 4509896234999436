type Paddock = Int where 0 <= it < 3
type Date = Int where 0 <= it < 8

fn stays(moves: [(Date, Paddock?)]) -> List<Stay> {
  stays_of(moves.map(((day, paddock)) => Move {
    day,
    paddock: paddock.map(id => PaddockId(id)),
    line: 0,
  }))
}

fn meet_on(one: [(Date, Paddock?)], other: [(Date, Paddock?)], day: Int) -> Bool {
  not meetings(stays(one), stays(other), Span { first: day, last: day }).is_empty()
}

test "an animal is in both paddocks on the day that it's moved" {
  bull: List<(Date, Paddock?)> = [(0, 0), (4, 1)]
  expect meet_on(bull, [(0, 0)], 4) and not meet_on(bull, [(0, 0)], 5)
  expect meet_on(bull, [(0, 1)], 4) and not meet_on(bull, [(0, 1)], 3)
}

test "an animal could be anywhere before its first move, or while it's missing" {
  bull: List<(Date, Paddock?)> = [(2, 0), (5, none)]
  expect [1, 2, 3, 4, 5, 6].map(day => meet_on(bull, [(0, 1)], day))
    == [true, true, false, false, true, true]
  expect meet_on([], [(0, 1)], 3)
}

// It's in a paddock if it was moved there that day, or on the last day before that with any move.
fn could_be_in(moves: [(Date, Paddock?)], paddock: Paddock, day: Int) -> Bool {
  moved = moves.map(((date, _)) => date).filter(date => date < day).max() else return true
  moves.any(((date, to)) => (date == day or date == moved) and (to is none or to == paddock))
}

test "two animals meet just when some paddock could hold both" (
  one: List<(Date, Paddock?)>,
  other: List<(Date, Paddock?)>,
) {
  for day in -1..10 {
    expect meet_on(one, other, day) == [0, 1, 2].any(
      paddock => could_be_in(one, paddock, day) and could_be_in(other, paddock, day)
    )
  }
}
