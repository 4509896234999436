// Lists the animals that could still be a calf's dam or sire.
import graph
import ./breeding {
  DamFit, Limits, Sibling, calving_life, conception_days, could_have_found, dam_fit, pair_fit,
  sire_fits,
}
import ./calvings { Calvings, as_siblings, range_to_space }
import ./days { Span }
import ./exclusion { has_day_as }
import ./herd { AnimalId, Herd, Link, Role, Sex }
import ./markers { all_agree, ample_backing, count_backing }
import ./spacing { can_space, can_space_as_twins }

pub data Candidate {
  id: AnimalId,
  backing: Int,           // how many markers agree
  tested_pregnant: Bool,  // while she could have been carrying this calf
  shared_paddock: Bool,   // recorded with the other parent, and not merely unaccounted for
  is_only_as_twin: Bool,
}

// A search goes by the recorded parents that are still relied on. One that may be wrong mustn't
// hide the true parent, as it would if two calves had been given each other's dam.
pub type Search {
  limits: Limits,
  set_aside: Set<Link>,
  calvings: Calvings,
  ranges_to_space: SideTable<AnimalId, List<Span>>,  // of each cow's calves
  offspring: SideTable<AnimalId, List<AnimalId>>,
  by_sex: Map<Sex, List<AnimalId>>,  // so that a search needn't read the other half of the herd
}

pub fn Search.new(herd: Herd, take set_aside: Set<Link>, limits: Limits) -> Search {
  var offspring = SideTable<AnimalId, List<AnimalId>>.filled(herd.animals, [])
  for link in herd.links() {
    if herd.parent(link) is some(parent) and not set_aside.has(link) {
      offspring[parent].push(link.calf)
    }
  }

  calvings = Calvings(herd, link => not set_aside.has(link))
  var ranges_to_space = SideTable<AnimalId, List<Span>>()
  for dam: AnimalId, _ in herd.animals {
    calves = calvings.by_dam[dam]
    ranges_to_space.push(calves.filter_map(calf => range_to_space(herd, calf, dam, limits)))
  }

  var by_sex = Map.of(Sex.all, sex => (sex, List<AnimalId>()))
  for id: AnimalId, animal in herd.animals { by_sex[animal.sex].push(id) }

  Search { limits, set_aside, calvings, ranges_to_space, offspring, by_sex }
}

// The calf's other parent, if that one is still relied on.
pub fn Search.mate(self, herd: Herd, link: Link) -> AnimalId? {
  other = Link { calf: link.calf, role: if link.role is :dam { Role.sire } else { Role.dam } }
  if @set_aside.has(other) { none } else { herd.parent(other) }
}

// Every animal that fits, other than the recorded one, with the best supported first.
pub fn Search.candidates(self, herd: Herd, link: Link) -> List<Candidate> {
  // No animal is listed that its dates or its yard records rule out.
  claim every candidate in result {
    has_day_as(herd, link, candidate.id, @mate(herd, link), @limits)
  }

  own_line = graph.reachable([link.calf], id => @offspring[id])
  recorded = herd.parent(link)
  mate = @mate(herd, link)
  var found = List<Candidate>()
  for id in @by_sex[link.role.sex] {
    if id == recorded { continue }
    if @try_parent(herd, link, id, mate) is some(candidate) and not own_line.has(id) {
      found.push(candidate)
    }
  }

  found.sort_by(
    each => (
      -min(each.backing, ample_backing),
      each.is_only_as_twin,
      not each.tested_pregnant,
      not each.shared_paddock,
    )
  )
  found
}

inline fn Search.try_parent(
  self,
  herd: Herd,
  link: Link,
  id: AnimalId,
  mate: AnimalId?,
) -> Candidate? {
  claim if result is some(candidate) {
    candidate.id == id and has_day_as(herd, link, id, mate, @limits)
  }

  calf = herd.animals[link.calf]
  parent = herd.animals[id]
  born = calf.life.born

  // Most animals weren't breeding at the time, and that's the quickest thing to find out.
  if link.role is :sire and not sire_fits(born, parent.life, @limits) { return none }
  if link.role is :dam and not calving_life(parent.life, @limits).overlaps(born) { return none }

  do_markers_agree = if mate is some(other) {
    all_agree(calf.readings, parent.readings, herd.animals[other].readings)
  } else {
    all_agree(calf.readings, parent.readings, Map())
  }

  if not do_markers_agree { return none }

  var is_only_as_twin = false, shared_paddock = false
  if link.role is :dam {
    fit = dam_fit(born, parent.life, @siblings(herd, link.calf, id), @limits)
    if fit is :no_day { return none }
    is_only_as_twin = fit is :only_as_twin
  }

  if mate is some(other) {
    (dam_id, sire_id) = if link.role is :dam { (id, other) } else { (other, id) }
    dam = herd.animals[dam_id]
    sire = herd.animals[sire_id]
    if pair_fit(born, dam, sire, @siblings(herd, link.calf, dam_id), @limits) is not :fits {
      return none
    }

    shared_paddock = conception_days(born, dam.life, sire.life, @limits).spans
      .any(window => { sire.stays.any(stay => stay.is_shared(dam.stays, window)) })
  }

  if link.role is :dam {
    room = @room_for(herd, link.calf, id)
    if room is :no_day { return none }
    if room is :only_as_twin { is_only_as_twin = true }
  }

  Candidate {
    id,
    backing: count_backing(calf.readings, parent.readings),
    tested_pregnant: link.role is :dam
      and parent.pregnant_tests.any(test => could_have_found(test, born, @limits)),
    shared_paddock,
    is_only_as_twin,
  }
}

// Whether the cow could have had this calf and all of her own.
fn Search.room_for(self, herd: Herd, calf: AnimalId, cow: AnimalId) -> DamFit {
  own = range_to_space(herd, calf, cow, @limits) else return :fits
  ranges = @ranges_to_space[cow] + [own]
  if can_space(ranges, @limits.calving_gap) { return :fits }
  if can_space_as_twins(ranges, @limits.calving_gap) { :only_as_twin } else { :no_day }
}

fn Search.siblings(self, herd: Herd, calf: AnimalId, dam: AnimalId) -> List<Sibling> {
  as_siblings(herd, calf, @calvings.near(herd, calf, dam, @limits))
}
