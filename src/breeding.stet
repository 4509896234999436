// The rules about dates. Each works out which days in a calf's birth range a parent leaves open.
import ./days { Day, Days, Span }
import ./herd { Animal, Event, Life }
import ./paddocks { could_meet, meetings }

pub type DayCount = Int where 1 <= it <= 9_999

pub data Limits {
  min_gestation: DayCount = 260,
  max_gestation: DayCount = 305,
  calving_gap: DayCount = 280,   // the least time between two calvings of one cow
  breeding_age: DayCount = 180,  // the least age at a conception
  detection_age: DayCount = 60,  // the youngest pregnancy that a test can't miss
} where min_gestation <= max_gestation

// Twins may be born on either side of midnight.
const twin_gap = 1

// Another calf of the same dam. `is_marked_twin` says that the records call both calves twins.
pub data Sibling { born: Span, is_marked_twin: Bool } where born.first <= born.last

// Which siblings may have been born along with the calf.
pub type Twins = any_sibling | marked_only

pub type DamFit = fits | only_as_twin | no_day

pub type PairFit = fits | never_met | no_shared_day | dam_too_young | dam_events

// The rules for one day at a time, which the claims hold the code to.

spec fn is_alive(life: Life, day: Int) -> Bool { not (life.died is some(died) and died < day) }

spec fn is_after(day: Int, event: Event?) -> Bool { event is some(known) and known.day < day }

spec fn is_of_age(life: Life, day: Int, limits: Limits) -> Bool {
  day - life.born.first >= limits.breeding_age
}

spec fn could_conceive(dam: Life, conceived: Int, limits: Limits) -> Bool {
  is_of_age(dam, conceived, limits) and not is_after(conceived, dam.spayed)
}

// Whether the day is in her breeding life, which leaves her tests aside.
pub spec fn could_calve(dam: Life, day: Int, limits: Limits) -> Bool {
  is_alive(dam, day) and any conceived in day - limits.max_gestation..=day - limits.min_gestation {
    could_conceive(dam, conceived, limits)
  }
}

spec fn would_find(test: Event, conceived: Int, day: Int, limits: Limits) -> Bool {
  test.day - conceived >= limits.detection_age and day > test.day
}

// Whether a pregnancy from `conceived` to `day` suits all of the cow's own records.
spec fn could_carry(dam: Life, conceived: Int, day: Int, limits: Limits) -> Bool {
  could_conceive(dam, conceived, limits)
    and is_alive(dam, day)
    and every test in dam.empty_tests { not would_find(test, conceived, day, limits) }
}

pub spec fn could_deliver(dam: Life, day: Int, limits: Limits) -> Bool {
  any conceived in day - limits.max_gestation..=day - limits.min_gestation {
    could_carry(dam, conceived, day, limits)
  }
}

spec fn are_spaced(day: Int, other_day: Int, may_be_twins: Bool, limits: Limits) -> Bool {
  apart = max(day - other_day, other_day - day)
  apart >= limits.calving_gap or (may_be_twins and apart <= 1)
}

pub spec fn leaves_room(sibling: Sibling, day: Int, twins: Twins, limits: Limits) -> Bool {
  may_be_twins = twins is :any_sibling or sibling.is_marked_twin
  any other_day in sibling.born.first..=sibling.born.last {
    are_spaced(day, other_day, may_be_twins, limits)
  }
}

spec fn suits_dam(day: Int, dam: Life, siblings: [Sibling], twins: Twins, limits: Limits) -> Bool {
  could_deliver(dam, day, limits)
    and every sibling in siblings { leaves_room(sibling, day, twins, limits) }
}

spec fn could_sire(sire: Life, conceived: Int, limits: Limits) -> Bool {
  is_alive(sire, conceived)
    and is_of_age(sire, conceived, limits)
    and not is_after(conceived, sire.castrated)
}

pub spec fn suits_sire(day: Int, sire: Life, limits: Limits) -> Bool {
  any conceived in day - limits.max_gestation..=day - limits.min_gestation {
    could_sire(sire, conceived, limits)
  }
}

pub spec fn suits_mating(day: Int, dam: Animal, sire: Animal, limits: Limits) -> Bool {
  any conceived in day - limits.max_gestation..=day - limits.min_gestation {
    could_sire(sire.life, conceived, limits) and could_meet(sire.stays, dam.stays, conceived)
  }
}

// The dam has to be old enough on the very day that she meets the sire.
spec fn suits_mating_of_age(day: Int, dam: Animal, sire: Animal, limits: Limits) -> Bool {
  any conceived in day - limits.max_gestation..=day - limits.min_gestation {
    could_sire(sire.life, conceived, limits)
      and is_of_age(dam.life, conceived, limits)
      and could_meet(sire.stays, dam.stays, conceived)
  }
}

// That same day has to suit her yard records too.
pub spec fn suits_conception(day: Int, dam: Animal, sire: Animal, limits: Limits) -> Bool {
  any conceived in day - limits.max_gestation..=day - limits.min_gestation {
    could_sire(sire.life, conceived, limits)
      and could_carry(dam.life, conceived, day, limits)
      and could_meet(sire.stays, dam.stays, conceived)
  }
}

// The days on which a cow was old enough to conceive, and not yet spayed.
fn conceiving_life(dam: Life, limits: Limits) -> Span {
  Span { first: first_breeding_day(dam, limits), last: dam.spayed?.day else Int.max_value() }
}

// The days on which a cow could calve from such a conception, and was not yet dead.
pub fn calving_life(dam: Life, limits: Limits) -> Span {
  claim every day: Day { result.has(day) == could_calve(dam, day, limits) }

  first = first_breeding_day(dam, limits)
  var last = dam.died else Int.max_value()
  if dam.spayed?.day is some(spayed) {
    // A heifer that was spayed before she could breed has no pregnancy to finish.
    last = min(last, if spayed < first { spayed } else { spayed + limits.max_gestation })
  }

  prove every day: Day {
    if first + limits.min_gestation <= day <= last {
      could_conceive(dam, max(first, day - limits.max_gestation), limits)
        and could_calve(dam, day, limits)
    }
  }

  Span { first: first + limits.min_gestation, last }
}

// The days of birth that an empty test rules out, for a calf that's conceived by `latest`. A test
// is likeliest to miss the last conception that a day allows.
fn ruled_out_by(test: Event, latest: Int, limits: Limits) -> Span {
  found_by = test.day - limits.detection_age
  last = if latest <= found_by {
    latest + limits.max_gestation
  } else {
    found_by + limits.min_gestation
  }

  Span { first: test.day + 1, last }
}

// Whether an empty test rules out any pregnancy at all that ends in this range.
pub fn bears_on(test: Event, born: Span, limits: Limits) -> Bool {
  claim result == any day: Int {
    born.has(day) and would_find(test, day - limits.max_gestation, day, limits)
  }

  spec first = max(born.first, test.day + 1)
  prove if first <= born.last { born.has(first) }
  ruled_out_by(test, test.day - limits.detection_age, limits).overlaps(born)
}

// Whether a test that found a pregnancy could have found this calf.
pub fn could_have_found(test: Event, born: Span, limits: Limits) -> Bool {
  born.first - limits.max_gestation + limits.detection_age <= test.day <= born.last
}

// The days in the birth range on which the cow could have had a calf that's conceived in `window`.
fn births_from(window: Span, born: Span, dam: Life, limits: Limits) -> Days {
  claim every day: Int {
    result.has(day)
      == (born.has(day)
        and any conceived in day - limits.max_gestation..=day - limits.min_gestation {
          window.has(conceived) and could_carry(dam, conceived, day, limits)
        })
  }

  fertile = window.intersection(conceiving_life(dam, limits))
  if fertile.is_empty() { return Days() }
  due = Span {
    first: fertile.first + limits.min_gestation,
    last: min(fertile.last + limits.max_gestation, dam.died else Int.max_value()),
  }

  var days = Days.of(born.intersection(due))
  for at, test in dam.empty_tests {
    invariant every day: Int {
      days.has(day)
        == (born.has(day) and due.has(day) and every done in dam.empty_tests[..at] {
          not would_find(done, min(fertile.last, day - limits.min_gestation), day, limits)
        })
    }

    days.remove(ruled_out_by(test, fertile.last, limits))
  }

  prove every day: Int {
    if days.has(day) {
      could_carry(dam, min(fertile.last, day - limits.min_gestation), day, limits)
    }
  }

  days
}

// The days that are within the calving gap of every day on which a calf may have been born.
pub fn too_close_to(born: Span, limits: Limits) -> Span {
  Span { first: born.last - limits.calving_gap + 1, last: born.first + limits.calving_gap - 1 }
}

pub fn could_be_twins(one: Span, other: Span) -> Bool {
  claim if one.first <= one.last and other.first <= other.last {
    result == any day: Int {
      one.has(day) and (other.has(day - 1) or other.has(day) or other.has(day + 1))
    }
  }

  prove if one.first <= one.last and other.first - 1 <= one.last {
    one.has(max(one.first, other.first - 1))
  }

  one.first - other.last <= twin_gap and other.first - one.last <= twin_gap
}

fn make_room(edit days: Days, sibling: Sibling, twins: Twins, limits: Limits) {
  claim every day: Int {
    days.has(day) == ((old days).has(day) and leaves_room(sibling, day, twins, limits))
  }

  close = too_close_to(sibling.born, limits)
  if twins is :any_sibling or sibling.is_marked_twin {
    days.remove(Span { first: close.first, last: sibling.born.first - twin_gap - 1 })
    days.remove(Span { first: sibling.born.last + twin_gap + 1, last: close.last })
  } else {
    days.remove(close)
  }
}

pub fn calving_days(
  born: Span,
  dam: Life,
  siblings: [Sibling],
  twins: Twins,
  limits: Limits,
) -> Days {
  claim every day: Int {
    result.has(day) == (born.has(day) and suits_dam(day, dam, siblings, twins, limits))
  }

  // Nothing that's done to a cow once she has calved can take that calf from her.
  claim every day: Int {
    if siblings.is_empty()
        and not is_after(day, dam.spayed)
        and every test in dam.empty_tests { test.day >= day } {
      result.has(day)
        == (born.has(day)
          and is_alive(dam, day)
          and is_of_age(dam, day - limits.min_gestation, limits))
    }
  }

  var days = births_from(conception_window(born, limits), born, dam, limits)
  for sibling in siblings { make_room(edit days, sibling, twins, limits) }

  days
}

pub fn dam_fit(born: Span, dam: Life, siblings: [Sibling], limits: Limits) -> DamFit {
  // A dam is excluded on dates just when no day in the birth range works, even for twins.
  claim (result is :no_day) == every day: Int {
    not (born.has(day) and suits_dam(day, dam, siblings, :any_sibling, limits))
  }

  // No doubt is raised if some day works without calling on twins that nobody recorded.
  claim (result is :fits) == any day: Int {
    born.has(day) and suits_dam(day, dam, siblings, :marked_only, limits)
  }

  if calving_days(born, dam, siblings, :any_sibling, limits).is_empty() { return :no_day }
  if calving_days(born, dam, siblings, :marked_only, limits).is_empty() { return :only_as_twin }
  :fits
}

pub fn first_breeding_day(life: Life, limits: Limits) -> Int {
  life.born.first + limits.breeding_age
}

// The days on which a bull was old enough to breed, and not yet castrated or dead.
pub fn siring_life(sire: Life, limits: Limits) -> Span {
  last = min(sire.castrated?.day else Int.max_value(), sire.died else Int.max_value())
  Span { first: first_breeding_day(sire, limits), last }
}

pub fn conception_window(born: Span, limits: Limits) -> Span {
  Span { first: born.first - limits.max_gestation, last: born.last - limits.min_gestation }
}

// The days on which this bull could have sired a calf that was born in this range.
pub fn siring_window(born: Span, sire: Life, limits: Limits) -> Span {
  conception_window(born, limits).intersection(siring_life(sire, limits))
}

// The part of the siring window in which the dam was old enough too.
fn breeding_window(born: Span, dam: Life, sire: Life, limits: Limits) -> Span {
  window = siring_window(born, sire, limits)
  Span { ..window, first: max(window.first, first_breeding_day(dam, limits)) }
}

// The days in the siring window that the dam's age and yard records leave for the conception.
pub fn conception_days(born: Span, dam: Life, sire: Life, limits: Limits) -> Days {
  var days = Days.of(siring_window(born, sire, limits).intersection(conceiving_life(dam, limits)))
  for test in dam.empty_tests {
    // A calf that was conceived before `first` could have been born by the day of the test.
    first = if test.day < born.first {
      born.first - limits.max_gestation
    } else {
      test.day - limits.min_gestation + 1
    }

    days.remove(Span { first, last: test.day - limits.detection_age })
  }

  days
}

pub fn sire_fits(born: Span, sire: Life, limits: Limits) -> Bool {
  require born.first <= born.last

  // A sire is excluded by his breeding life just when no day in the birth range works.
  claim result == any day: Int { born.has(day) and suits_sire(day, sire, limits) }

  window = siring_window(born, sire, limits)
  spec day = max(born.first, window.first + limits.min_gestation)
  prove if window.first <= window.last {
    could_sire(sire, window.first, limits) and born.has(day) and suits_sire(day, sire, limits)
  }

  not window.is_empty()
}

// The days in the birth range that follow a day on which these two could have mated.
pub fn mating_days(born: Span, dam: Animal, sire: Animal, limits: Limits) -> Days {
  claim every day: Int {
    result.has(day) == (born.has(day) and suits_mating(day, dam, sire, limits))
  }

  met = meetings(sire.stays, dam.stays, siring_window(born, sire.life, limits))
  met.later_by(limits.min_gestation, limits.max_gestation).within(born)
}

// The mating days that don't need the dam to have conceived before she was old enough.
fn mating_days_of_age(born: Span, dam: Animal, sire: Animal, limits: Limits) -> Days {
  claim every day: Int {
    result.has(day) == (born.has(day) and suits_mating_of_age(day, dam, sire, limits))
  }

  met = meetings(sire.stays, dam.stays, breeding_window(born, dam.life, sire.life, limits))
  met.later_by(limits.min_gestation, limits.max_gestation).within(born)
}

// Whether the dam's yard records let a mating with this sire lead to one of the days in `calved`.
fn events_allow(born: Span, calved: Days, dam: Animal, sire: Animal, limits: Limits) -> Bool {
  met = meetings(sire.stays, dam.stays, siring_window(born, sire.life, limits))
  met.spans.any(window => births_from(window, born, dam.life, limits).overlaps(calved))
}

pub fn pair_fit(
  born: Span,
  dam: Animal,
  sire: Animal,
  siblings: [Sibling],
  limits: Limits,
) -> PairFit {
  // A bull was elsewhere just when he couldn't have been with the dam for any day in the range.
  claim (result is :never_met)
    == every day: Int { not (born.has(day) and suits_mating(day, dam, sire, limits)) }

  // Two parents fit just when one day of conception and one day of birth work for both.
  claim (result is :fits) == any day: Int {
    born.has(day)
      and suits_conception(day, dam, sire, limits)
      and suits_dam(day, dam.life, siblings, :any_sibling, limits)
  }

  mated = mating_days(born, dam, sire, limits)
  if mated.is_empty() { return :never_met }
  calved = calving_days(born, dam.life.without_tests(), siblings, :any_sibling, limits)
  if not mated.overlaps(calved) { return :no_shared_day }

  // Most dams were old enough all along, and a search needn't compare their stays again for that.
  if first_breeding_day(dam.life, limits) > conception_window(born, limits).first
      and not mating_days_of_age(born, dam, sire, limits).overlaps(calved) {
    return :dam_too_young
  }

  if dam.life.spayed is none and dam.life.empty_tests.is_empty() { return :fits }
  if events_allow(born, calved, dam, sire, limits) { :fits } else { :dam_events }
}
