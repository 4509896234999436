import ./days { Day, all_time }
import ./paddocks { Move, PaddockId, stays_of }

const limits = Limits {}
const ageless = Life { born: all_time, died: none }

fn span(first: Int, last: Int) -> Span { Span { first, last } }

fn sibling(first: Int, last: Int) -> Sibling {
  Sibling { born: span(first, last), is_marked_twin: false }
}

test "one day in the birth range is enough for a young dam" {
  dam = Life { born: span(0, 90), died: none }
  expect dam_fit(span(300, 440), dam, [], limits) == :fits
  expect dam_fit(span(300, 439), dam, [], limits) == :no_day
}

test "a dam may die on the day that she calves" {
  dam = Life { born: all_time, died: 1000 }
  expect dam_fit(span(1000, 1090), dam, [], limits) == :fits
  expect dam_fit(span(1001, 1090), dam, [], limits) == :no_day
}

test "the calving gap is measured between the far ends of two ranges" {
  expect dam_fit(span(200, 280), ageless, [sibling(0, 60)], limits) == :fits
  expect dam_fit(span(200, 279), ageless, [sibling(0, 60)], limits) == :no_day
  expect dam_fit(span(0, 60), ageless, [sibling(200, 280)], limits) == :fits
  expect dam_fit(span(1, 60), ageless, [sibling(200, 280)], limits) == :no_day
}

test "calves whose ranges touch could be twins" {
  expect dam_fit(span(61, 90), ageless, [sibling(0, 60)], limits) == :only_as_twin
  expect dam_fit(span(62, 90), ageless, [sibling(0, 60)], limits) == :no_day

  marked = Sibling { born: span(0, 60), is_marked_twin: true }
  expect dam_fit(span(61, 90), ageless, [marked], limits) == :fits
  expect dam_fit(span(62, 90), ageless, [marked], limits) == :no_day
}

test "two siblings may leave no day between them, though each leaves some" {
  expect dam_fit(span(200, 400), ageless, [sibling(0, 0), sibling(560, 560)], limits) == :fits
  expect dam_fit(span(200, 400), ageless, [sibling(0, 0), sibling(559, 559)], limits) == :no_day
}

test "a birth that isn't dated excludes nobody" {
  expect dam_fit(span(0, 0), ageless, [Sibling { born: all_time, is_marked_twin: false }], limits)
    == :fits
  expect dam_fit(all_time, Life { born: span(0, 0), died: none }, [sibling(900, 900)], limits)
    == :fits
}

test "a bull has to be old enough and alive at conception, but not at the birth" {
  sire = Life { born: span(0, 90), died: 1000 }
  expect sire_fits(span(300, 440), sire, limits) and not sire_fits(span(300, 439), sire, limits)
  expect sire_fits(span(1305, 1400), sire, limits) and not sire_fits(span(1306, 1400), sire, limits)
  expect not sire_fits(span(300, 600), Life { born: span(0, 90), died: 179 }, limits)
}

// An animal with no dates, and these moves from paddock to paddock.
fn moved(moves: [(Day, Int)]) -> Animal {
  stays =
    stays_of(moves.map(((day, paddock)) => Move { day, paddock: PaddockId(paddock), line: 0 }))
  Animal { tag: "", line: 0, sex: :female, life: ageless, is_twin: false, stays }
}

test "a single day together is enough, at either end of the gestation" {
  dam = moved([(0, 1)])
  visitor = moved([(0, 2), (1000, 1), (1001, 2)])
  expect pair_fit(span(1200, 1260), dam, visitor, [], limits) == :fits
  expect pair_fit(span(1200, 1259), dam, visitor, [], limits) == :never_met
  expect pair_fit(span(1306, 1400), dam, visitor, [], limits) == :fits
  expect pair_fit(span(1307, 1400), dam, visitor, [], limits) == :never_met
}

test "both parents have to fit the same day" {
  (dam, sire) = (moved([(0, 1)]), moved([(0, 1), (1000, 2)]))
  expect pair_fit(span(1200, 1400), dam, sire, [sibling(1025, 1025)], limits) == :fits
  expect pair_fit(span(1200, 1400), dam, sire, [sibling(1026, 1026)], limits) == :no_shared_day
}

test "a heifer has to be old enough on a day when she's with the bull" {
  heifer = Animal { ..moved([(0, 1)]), life: Life { born: span(0, 90), died: none } }
  expect pair_fit(span(450, 450), heifer, moved([(0, 1), (180, 2)]), [], limits) == :fits
  expect pair_fit(span(450, 450), heifer, moved([(0, 1), (179, 2)]), [], limits) == :dam_too_young

  // He's back once she's grown, but her next calf leaves no room for one that's conceived then.
  returning = moved([(0, 1), (179, 2), (300, 1)])
  expect pair_fit(span(450, 600), heifer, returning, [sibling(840, 840)], limits) == :fits
  expect pair_fit(span(450, 600), heifer, returning, [sibling(839, 839)], limits) == :dam_too_young
}
