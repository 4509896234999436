// The records that a conflict rests on, apart from the calf's own row.
import ./breeding {
  Limits, bears_on, calving_days, calving_life, conception_window, dam_fit, first_breeding_day,
  siring_window,
}
import ./calvings { as_siblings }
import ./conflicts { Conflict }
import ./days { Span, long_ago }
import ./herd { AnimalId, Event, Herd, Life, Link, Role }
import ./markers { MarkerId }
import ./paddocks { Stay }

pub type Milestone = breed | calve

pub type Ground =
  | too_young(parent: AnimalId, to: Milestone, until: Int)
  | event(parent: AnimalId, Event)
  | dead(parent: AnimalId, day: Int)
  | sibling(AnimalId)
  | stay(animal: AnimalId, Stay)
  | marker(MarkerId, animals: List<AnimalId>)  // the calf, and then its parents

// Each calf in a crowded group repeats the group's births, so a larger one is only counted.
pub const most_listed = 10

pub fn grounds_of(herd: Herd, conflict: Conflict, limits: Limits) -> List<Ground> {
  link = conflict.links[0]
  match conflict.reason {
    :unknown_tag | :wrong_sex | :ancestry_loop(_) => []
    :wrong_age => age_grounds(herd, link, limits)
    :tested_empty => tested_grounds(herd, link, [], limits)
    :too_close(siblings) | :only_as_twin(siblings) => if takes_tests(
      herd, link.calf, siblings, limits,
    ) {
      tested_grounds(herd, link, siblings, limits)
    } else {
      dam_grounds(herd, link, siblings, limits)
    }
    :crowded(_) if tests_cost_a_day(herd, link, limits) => tested_grounds(herd, link, [], limits)
    :crowded(_) => []
    :crowded_group if conflict.links.size > most_listed => []
    :crowded_group => group_grounds(herd, conflict.links, limits)
    :markers(failed) => {
      animals = [link.calf] + conflict.links.map(each => herd.known_parent(each))
      failed.map(marker => Ground.marker(marker, animals))
    }
    :elsewhere => mating_grounds(herd, link.calf, limits)
    :no_shared_day(siblings) =>
      dam_grounds(herd, link, siblings, limits) + mating_grounds(herd, link.calf, limits)
    :dam_too_young(siblings) =>
      heifer_grounds(herd, link, siblings, limits) + mating_grounds(herd, link.calf, limits)
    :dam_events(siblings) =>
      yard_grounds(herd, link, siblings, limits) + mating_grounds(herd, link.calf, limits)
  }
}

fn dam_grounds(herd: Herd, link: Link, siblings: [AnimalId], limits: Limits) -> List<Ground> {
  siblings.map(sibling => Ground.sibling(sibling)) + age_grounds(herd, link, limits)
}

// Whether a calf's conflict with these siblings would be milder, or gone, without its dam's tests.
pub fn takes_tests(herd: Herd, calf: AnimalId, others: [AnimalId], limits: Limits) -> Bool {
  born = herd.animals[calf].life.born
  life = herd.animals[herd.known_parent(Link { calf, role: :dam })].life
  siblings = as_siblings(herd, calf, others)
  dam_fit(born, life, siblings, limits) != dam_fit(born, life.without_tests(), siblings, limits)
}

fn tests_cost_a_day(herd: Herd, link: Link, limits: Limits) -> Bool {
  life = herd.animals[herd.known_parent(link)].life
  leaves_fewer_days(life, life.without_tests(), herd.animals[link.calf].life.born, limits)
}

// `eased` is the same dam's life, with some of her records left out.
fn leaves_fewer_days(life: Life, eased: Life, born: Span, limits: Limits) -> Bool {
  calving_days(born, life, [], :any_sibling, limits)
    != calving_days(born, eased, [], :any_sibling, limits)
}

// The siblings, then the dam's tests, and then her own dates.
fn tested_grounds(herd: Herd, link: Link, siblings: [AnimalId], limits: Limits) -> List<Ground> {
  born = herd.animals[link.calf].life.born
  dam = herd.known_parent(link)
  life = herd.animals[dam].life
  siblings.map(sibling => Ground.sibling(sibling))
    + tests_bearing_on(dam, life, born, limits)
    + calving_grounds(dam, life, born, limits)
}

fn tests_bearing_on(dam: AnimalId, life: Life, born: Span, limits: Limits) -> List<Ground> {
  tests = life.empty_tests.filter(test => bears_on(test, born, limits))
  tests.sorted_by(test => test.day).map(test => Ground.event(dam, test))
}

// The calves' births, and then the dam's own dates if they cost any calf a day.
fn group_grounds(herd: Herd, links: [Link], limits: Limits) -> List<Ground> {
  var born = herd.animals[links[0].calf].life.born
  for link in links { born = born.hull(herd.animals[link.calf].life.born) }

  dam = herd.known_parent(links[0])
  links.map(link => Ground.sibling(link.calf))
    + calving_grounds(dam, herd.animals[dam].life.without_tests(), born, limits)
}

// Says when the dam could first breed, in place of when she could first calve.
fn heifer_grounds(herd: Herd, link: Link, siblings: [AnimalId], limits: Limits) -> List<Ground> {
  dam = herd.known_parent(link)
  until = first_breeding_day(herd.animals[dam].life, limits)
  [Ground.too_young(dam, :breed, until)]
    + dam_grounds(herd, link, siblings, limits).filter(ground => ground is not :too_young(_, _, _))
}

// All of the dam's records that limit when she conceived the calf, or when she had it.
fn yard_grounds(herd: Herd, link: Link, siblings: [AnimalId], limits: Limits) -> List<Ground> {
  born = herd.animals[link.calf].life.born
  dam = herd.known_parent(link)
  life = herd.animals[dam].life
  siblings.map(sibling => Ground.sibling(sibling))
    + tests_bearing_on(dam, life, born, limits)
    + conception_grounds(dam, life, :dam, born, limits)
}

// The dates that begin and end the parent's breeding life, where they cost the calf a day.
pub fn age_grounds(herd: Herd, link: Link, limits: Limits) -> List<Ground> {
  born = herd.animals[link.calf].life.born
  parent = herd.known_parent(link)
  life = herd.animals[parent].life
  match link.role {
    :dam => calving_grounds(parent, life.without_tests(), born, limits)
    :sire => conception_grounds(parent, life, :sire, born, limits)
  }
}

// A dam's own dates, where they rule out a day of birth.
fn calving_grounds(dam: AnimalId, life: Life, born: Span, limits: Limits) -> List<Ground> {
  // If she was spayed just before she could breed, it's only the day of conception that shows it.
  window = conception_window(born, limits)
  if life.spayed is some(event)
      and window.first <= event.day < first_breeding_day(life, limits) <= window.last {
    return conception_grounds(dam, life, :dam, born, limits)
  }

  var grounds = List<Ground>()
  until = calving_life(life, limits).first
  if life.born.first != long_ago and until > born.first {
    grounds.push(:too_young(dam, :calve, until))
  }

  // A spaying may also cost a day by leaving only conceptions that a test would have found.
  if life.spayed is some(event)
      and (event.day + limits.max_gestation < born.last
        or leaves_fewer_days(life, Life { ..life, spayed: none }, born, limits)) {
    grounds.push(:event(dam, event))
  }

  if life.died is some(day) and day < born.last { grounds.push(:dead(dam, day)) }
  grounds
}

// A parent's own dates, where they rule out a day of conception. A dam has to live until the birth.
fn conception_grounds(
  parent: AnimalId,
  life: Life,
  role: Role,
  born: Span,
  limits: Limits,
) -> List<Ground> {
  window = conception_window(born, limits)
  (operation, needed_until) = match role {
    :dam => (life.spayed, born.last)
    :sire => (life.castrated, window.last)
  }

  var grounds = List<Ground>()
  until = first_breeding_day(life, limits)
  if life.born.first != long_ago and until > window.first {
    grounds.push(:too_young(parent, :breed, until))
  }

  if operation is some(event) and event.day < window.last { grounds.push(:event(parent, event)) }
  if life.died is some(day) and day < needed_until { grounds.push(:dead(parent, day)) }
  grounds
}

fn mating_grounds(herd: Herd, calf: AnimalId, limits: Limits) -> List<Ground> {
  sire_link = Link { calf, role: :sire }
  sire = herd.known_parent(sire_link)
  dam = herd.known_parent(Link { calf, role: :dam })
  window = siring_window(herd.animals[calf].life.born, herd.animals[sire].life, limits)
  var grounds = age_grounds(herd, sire_link, limits)
  for animal in [sire, dam] {
    for stay in herd.animals[animal].stays {
      if stay.days.overlaps(window) { grounds.push(:stay(animal, stay)) }
    }
  }

  grounds
}
