import random

fn span(first: Int, last: Int) -> Span { Span { first, last } }

// Tries every day for each range in turn. `given` has the days of those that come first.
fn can_space_slowly(
  ranges: [Span],
  gap: Int,
  allows: fn(Int) -> Bool,
  may_be_twins: Bool = false,
  given: [Int] = [],
) -> Bool {
  range = ranges.get(given.size) else return true
  for day in range.first..=range.last {
    is_free = allows(day) and given.all(other => {
      apart = (day - other).abs()
      apart >= gap or (may_be_twins and apart <= 1)
    })

    if is_free and can_space_slowly(ranges, gap, allows, may_be_twins, given + [day]) {
      return true
    }
  }

  false
}

// Up to seven ranges, narrow and wide, with about as many days as they need.
fn draw(seed: u64, gap: Int) -> List<Span> {
  var rng = random.new(seed)
  count = rng.below(8)
  List.filled_by(count, _ => {
    first = rng.below(count * gap)
    span(first, first + rng.below(gap * (1 + rng.below(3))))
  })
}

fn is_clear(one: Span, other: Span, gap: Int) -> Bool {
  one.first - other.last >= gap or other.first - one.last >= gap
}

test "births can be spaced just when trying every day finds a way" (seed: u64) {
  gap = each(1..=5)
  ranges = draw(seed, gap)
  expect can_space(ranges, gap) == can_space_slowly(ranges, gap, _ => true)
}

test "each stretch is crowded, and the other births fit clear of them all" (seed: u64) {
  gap = each(1..=5)
  ranges = draw(seed, gap)
  stretches = crowded_stretches(ranges, gap)
  for stretch in stretches {
    inside = ranges.filter(range => stretch.includes(range))
    expect not can_space_slowly(inside, gap, _ => true)
    expect stretches.count(other => not is_clear(stretch, other, gap)) == 1

    // Each range is near itself, and has to be near another.
    expect inside.all(range => inside.count(other => not is_clear(range, other, gap)) >= 2)
  }

  rest = ranges.filter(range => not stretches.any(stretch => stretch.includes(range)))
  expect can_space_slowly(
    rest,
    gap,
    day => stretches.all(stretch => is_clear(stretch, span(day, day), gap)),
  )
}

test "twins can help just when trying every day finds a way" (seed: u64) {
  gap = each(3..=7)
  ranges = draw(seed, 3)
  expect can_space_as_twins(ranges, gap)
    == can_space_slowly(ranges, gap, _ => true, may_be_twins: true)
}

test "a birth may have to wait for one whose range begins later" {
  expect can_space([span(0, 20), span(1, 1)], 10)
  expect can_space([span(0, 34), span(5, 5), span(24, 24)], 10)
  expect not can_space([span(0, 33), span(5, 5), span(24, 24)], 10)
}

// A range of one year for each birth, given how many there are in each year.
fn by_year(counts: [Int]) -> List<Span> {
  var ranges = List<Span>()
  for year, count in counts { ranges.grow_by(count, span(year * 365, year * 365 + 364)) }
  ranges
}

fn crowded_years(counts: [Int]) -> List<(Int, Int)> {
  stretches = crowded_stretches(by_year(counts), 280)
  stretches.map(stretch => (stretch.first / 365, stretch.last / 365)).sorted()
}

test "a stretch has the years that add to the crowding, and not those that merely adjoin them" {
  expect crowded_years([1, 1, 2, 1, 1, 1, 2]).is_empty()
  expect crowded_years([1, 1, 3, 1, 1]) == [(2, 2)]
  expect crowded_years([1, 2, 2, 1]) == [(1, 2)]
  expect crowded_years([2, 3, 1]) == [(0, 1)]
  expect crowded_years([3, 1, 1, 1, 1, 4]) == [(0, 0), (5, 5)]
  expect crowded_years([5, 5, 5]) == [(0, 2)]
}

test "a calving takes two days at most, however short the gap" {
  in_a_row = [span(0, 0), span(1, 1), span(2, 2)]
  expect can_space_as_twins(in_a_row, 1) and not can_space_as_twins(in_a_row, 2)
  expect can_space_as_twins([span(0, 0), span(1, 1), span(3, 3)], 2)
}

test "an empty range has no day, even for a twin" {
  expect not can_space_as_twins([span(0, 0), span(1, 0)], 10)
}
