// The records that a conflict rests on, apart from the calf's own row.
import ./breeding {
  Limits, calving_life, conception_window, first_breeding_day, siring_life, siring_window,
}
import ./conflicts { Conflict }
import ./days { Span, long_ago }
import ./herd { AnimalId, Event, Herd, Link, Role }
import ./markers { MarkerId }
import ./paddocks { Stay }

pub type Milestone = breed | calve

pub type Ground =
  | too_young(parent: AnimalId, to: Milestone, until: Int)
  | event(parent: AnimalId, Event)
  | dead(parent: AnimalId, day: Int)
  | sibling(AnimalId)
  | stay(animal: AnimalId, Stay)
  | marker(MarkerId, animals: List<AnimalId>)  // the calf, and then its parents

// Each calf in a crowded group repeats the group's births, so a larger one is only counted.
pub const most_listed = 10

pub fn grounds_of(herd: Herd, conflict: Conflict, limits: Limits) -> List<Ground> {
  link = conflict.links[0]
  match conflict.reason {
    :unknown_tag | :wrong_sex | :ancestry_loop(_) | :crowded(_) => []
    :wrong_age => age_grounds(herd, link, limits)
    :too_close(siblings) | :only_as_twin(siblings) => dam_grounds(herd, link, siblings, limits)
    :crowded_group if conflict.links.size > most_listed => []
    :crowded_group => group_grounds(herd, conflict.links, limits)
    :markers(failed) => {
      animals = [link.calf] + conflict.links.map(each => herd.known_parent(each))
      failed.map(marker => Ground.marker(marker, animals))
    }
    :elsewhere => mating_grounds(herd, link.calf, limits)
    :no_shared_day(siblings) =>
      dam_grounds(herd, link, siblings, limits) + mating_grounds(herd, link.calf, limits)
    :dam_too_young(siblings) =>
      heifer_grounds(herd, link, siblings, limits) + mating_grounds(herd, link.calf, limits)
  }
}

fn dam_grounds(herd: Herd, link: Link, siblings: [AnimalId], limits: Limits) -> List<Ground> {
  siblings.map(sibling => Ground.sibling(sibling)) + age_grounds(herd, link, limits)
}

// The calves' births, and then the dam's birth and death if they cost any calf a day.
fn group_grounds(herd: Herd, links: [Link], limits: Limits) -> List<Ground> {
  var born = herd.animals[links[0].calf].life.born
  for link in links { born = born.hull(herd.animals[link.calf].life.born) }

  links.map(link => Ground.sibling(link.calf))
    + life_grounds(herd, herd.known_parent(links[0]), :dam, born, limits)
}

// Says when the dam could first breed, in place of when she could first calve.
fn heifer_grounds(herd: Herd, link: Link, siblings: [AnimalId], limits: Limits) -> List<Ground> {
  dam = herd.known_parent(link)
  until = first_breeding_day(herd.animals[dam].life, limits)
  [Ground.too_young(dam, :breed, until)]
    + dam_grounds(herd, link, siblings, limits).filter(ground => ground is not :too_young(_, _, _))
}

// The parent's birth, castration and death, where they rule out any of the calf's days.
pub fn age_grounds(herd: Herd, link: Link, limits: Limits) -> List<Ground> {
  born = herd.animals[link.calf].life.born
  life_grounds(herd, herd.known_parent(link), link.role, born, limits)
}

// The same, for any range of birth dates.
fn life_grounds(
  herd: Herd,
  parent: AnimalId,
  role: Role,
  born: Span,
  limits: Limits,
) -> List<Ground> {
  life = herd.animals[parent].life
  (milestone, needed, able) = match role {
    :dam => (Milestone.calve, born, calving_life(life, limits))
    :sire => (Milestone.breed, conception_window(born, limits), siring_life(life, limits))
  }

  var grounds = List<Ground>()
  if life.born.first != long_ago and able.first > needed.first {
    grounds.push(:too_young(parent, milestone, able.first))
  }

  if role is :sire and life.castrated is some(event) and event.day < needed.last {
    grounds.push(:event(parent, event))
  }

  if life.died is some(day) and day < needed.last { grounds.push(:dead(parent, day)) }
  grounds
}

fn mating_grounds(herd: Herd, calf: AnimalId, limits: Limits) -> List<Ground> {
  sire_link = Link { calf, role: :sire }
  sire = herd.known_parent(sire_link)
  dam = herd.known_parent(Link { calf, role: :dam })
  window = siring_window(herd.animals[calf].life.born, herd.animals[sire].life, limits)
  var grounds = age_grounds(herd, sire_link, limits)
  for animal in [sire, dam] {
    for stay in herd.animals[animal].stays {
      if stay.days.overlaps(window) { grounds.push(:stay(animal, stay)) }
    }
  }

  grounds
}
