// The records that a conflict rests on, apart from the calf's own row.
import ./breeding {
  Limits, bears_on, calving_days, calving_life, conception_window, first_breeding_day,
  siring_window,
}
import ./conflicts { Conflict }
import ./days { Span, long_ago }
import ./herd { AnimalId, Event, Herd, Life, Link, Role }
import ./markers { MarkerId }
import ./paddocks { Stay }

pub type Milestone = breed | calve

pub type Ground =
  | too_young(parent: AnimalId, to: Milestone, until: Int)
  | event(parent: AnimalId, Event)
  | dead(parent: AnimalId, day: Int)
  | sibling(AnimalId)
  | stay(animal: AnimalId, Stay)
  | marker(MarkerId, animals: List<AnimalId>)  // the calf, and then its parents

// Each calf in a crowded group repeats the group's births, so a larger one is only counted.
pub const most_listed = 10

pub fn grounds_of(herd: Herd, conflict: Conflict, limits: Limits) -> List<Ground> {
  link = conflict.links[0]
  if herd.parent(link) is none { return [] }
  parent = ParentRecords(herd, link, limits)
  match conflict.reason {
    :unknown_tag | :wrong_sex | :ancestry_loop(_) => []
    :outside_breeding_life => parent.breeding_life_dates()
    :tested_empty => parent.empty_tests() + parent.calving_dates()
    :too_close(siblings) | :only_as_twin(siblings) => {
      if conflict.is_milder_without_tests(herd, limits) {
        births(siblings) + parent.empty_tests() + parent.calving_dates()
      } else {
        births(siblings) + parent.breeding_life_dates()
      }
    }
    :too_close_to_many(_) if parent.tests_cost_a_day() =>
      parent.empty_tests() + parent.calving_dates()
    :too_close_to_many(_) => []
    :crowded_group if conflict.links.size > most_listed => []
    :crowded_group => {
      calves = conflict.links.map(each => each.calf)
      births(calves)
        + ParentRecords { ..parent, calf_born: hull_of_births(herd, calves) }.breeding_life_dates()
    }
    :markers(failed) => {
      animals = [link.calf] + conflict.links.map(each => herd.known_parent(each))
      failed.map(marker => Ground.marker(marker, animals))
    }
    :elsewhere => mating_grounds(herd, link.calf, limits)
    :no_shared_day(siblings) =>
      births(siblings) + parent.breeding_life_dates() + mating_grounds(herd, link.calf, limits)
    :dam_too_young(siblings) => {
      // This leads with when she could first breed, in place of when she could first calve.
      her_age = Ground.too_young(parent.id, :breed, first_breeding_day(parent.life, limits))
      dates = parent.breeding_life_dates().filter(ground => ground is not :too_young(_, _, _))
      [her_age] + births(siblings) + dates + mating_grounds(herd, link.calf, limits)
    }
    :dam_events(siblings) => births(siblings)
      + parent.empty_tests()
      + parent.conception_dates()
      + mating_grounds(herd, link.calf, limits)
  }
}

fn births(siblings: [AnimalId]) -> List<Ground> { siblings.map(id => Ground.sibling(id)) }

fn hull_of_births(herd: Herd, calves: [AnimalId]) -> Span {
  var born = herd.animals[calves[0]].life.born
  for calf in calves { born = born.hull(herd.animals[calf].life.born) }
  born
}

// The sire's own dates, and where both parents were while he could have sired the calf.
fn mating_grounds(herd: Herd, calf: AnimalId, limits: Limits) -> List<Ground> {
  sire = ParentRecords(herd, Link { calf, role: :sire }, limits)
  dam = herd.known_parent(Link { calf, role: :dam })
  window = siring_window(sire.calf_born, sire.life, limits)
  var grounds = sire.breeding_life_dates()
  for animal in [sire.id, dam] {
    for stay in herd.animals[animal].stays {
      if stay.days.overlaps(window) { grounds.push(:stay(animal, stay)) }
    }
  }

  grounds
}

// A parent's own records, as they bear on a calf's birth range.
pub type ParentRecords {
  id: AnimalId,
  role: Role,
  life: read Life,
  calf_born: Span,
  limits: Limits,
}

pub fn ParentRecords.new(herd: Herd, link: Link, limits: Limits) -> ParentRecords {
  id = herd.known_parent(link)
  calf_born = herd.animals[link.calf].life.born
  ParentRecords { id, role: link.role, life: herd.animals[id].life, calf_born, limits }
}

// A dam's tests that rule out some pregnancy, by date.
fn ParentRecords.empty_tests(self) -> List<Ground> {
  tests = @life.empty_tests.filter(test => bears_on(test, @calf_born, @limits))
  tests.sorted_by(test => test.day).map(test => Ground.event(@id, test))
}

// The dates that begin and end the parent's breeding life, where they cost the calf a day. A dam's
// tests have no part in that.
pub fn ParentRecords.breeding_life_dates(self) -> List<Ground> {
  if @role is :sire { return @conception_dates() }
  untested = @life.without_tests()
  ParentRecords { ..self, life: untested }.calving_dates()
}

// A dam's own dates, where they rule out a day of birth.
fn ParentRecords.calving_dates(self) -> List<Ground> {
  // If she was spayed just before she could breed, it's only the day of conception that shows it.
  window = conception_window(@calf_born, @limits)
  if @life.spayed is some(event)
      and window.first <= event.day < first_breeding_day(@life, @limits) <= window.last {
    return @conception_dates()
  }

  var grounds = List<Ground>()
  until = calving_life(@life, @limits).first
  if @life.born.first != long_ago and until > @calf_born.first {
    grounds.push(:too_young(@id, :calve, until))
  }

  // A spaying may also cost a day by leaving only conceptions that a test would have found.
  if @life.spayed is some(event)
      and (event.day + @limits.max_gestation < @calf_born.last
        or @leaves_fewer_days_than(Life { ..@life, spayed: none })) {
    grounds.push(:event(@id, event))
  }

  if @life.died is some(day) and day < @calf_born.last { grounds.push(:dead(@id, day)) }
  grounds
}

// A parent's own dates, where they rule out a day of conception. A dam has to live until the birth.
fn ParentRecords.conception_dates(self) -> List<Ground> {
  window = conception_window(@calf_born, @limits)
  (operation, needed_until) = match @role {
    :dam => (@life.spayed, @calf_born.last)
    :sire => (@life.castrated, window.last)
  }

  var grounds = List<Ground>()
  until = first_breeding_day(@life, @limits)
  if @life.born.first != long_ago and until > window.first {
    grounds.push(:too_young(@id, :breed, until))
  }

  if operation is some(event) and event.day < window.last { grounds.push(:event(@id, event)) }
  if @life.died is some(day) and day < needed_until { grounds.push(:dead(@id, day)) }
  grounds
}

fn ParentRecords.tests_cost_a_day(self) -> Bool { @leaves_fewer_days_than(@life.without_tests()) }

// `eased` is the same dam's life, with some of her records left out.
fn ParentRecords.leaves_fewer_days_than(self, eased: Life) -> Bool {
  calving_days(@calf_born, @life, [], :any_sibling, @limits)
    != calving_days(@calf_born, eased, [], :any_sibling, @limits)
}
