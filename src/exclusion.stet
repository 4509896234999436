// What it means for the records to rule a parent out. Only claims use this.
import ./breeding {
  Limits, Sibling, Twins, could_deliver, leaves_room, suits_conception, suits_mating, suits_sire,
}
import ./days { Span }
import ./herd { Animal, AnimalId, Herd, Link, Parent }
import ./markers { Readings, MarkerId, agrees, genotype_at, untested }

// Whether the parent can't be right as the other records stand, even if there were unrecorded
// twins.
pub spec fn is_ruled_out(herd: Herd, link: Link, limits: Limits) -> Bool {
  fails_alone(herd, link, limits) or (link.role is :sire and was_elsewhere(herd, link.calf, limits))
}

// Whether it's ruled out whoever the other parent may be.
pub spec fn fails_alone(herd: Herd, link: Link, limits: Limits) -> Bool {
  opaque
  calf = herd.animal(link.calf) else return false
  id = match if link.role is :dam { calf.dam } else { calf.sire } {
    :blank => return false
    :unknown_tag(_) => return true
    :known(known) => known
  }

  parent = herd.animal(id) else return false
  if parent.sex != link.role.sex or fails_a_marker(calf.readings, parent.readings) { return true }
  match link.role {
    :dam => not has_day_beside(
      herd,
      link.calf,
      id,
      herd.calves_of(id).filter(other => other != link.calf),
      :any_sibling,
      limits,
    )
    :sire => not has_day_for_sire(calf, parent, limits)
  }
}

pub spec fn is_own_parent(herd: Herd, link: Link) -> Bool {
  calf = herd.animal(link.calf) else return false
  (if link.role is :dam { calf.dam } else { calf.sire }) is :known(id) and id == link.calf
}

pub spec fn fails_a_marker(calf: Readings, parent: Readings) -> Bool {
  any marker: MarkerId {
    not agrees(genotype_at(calf, marker), genotype_at(parent, marker), untested)
  }
}

// Whether some day in the birth range suits the dam's breeding life, her tests and each of these
// calves.
pub spec fn has_day_beside(
  herd: Herd,
  calf: AnimalId,
  dam: AnimalId,
  calves: [AnimalId],
  twins: Twins,
  limits: Limits,
) -> Bool {
  opaque
  own = herd.animal(calf) else return false
  cow = herd.animal(dam) else return false
  any day: Int {
    own.life.born.has(day) and could_deliver(cow.life, day, limits) and every other in calves {
      if herd.animal(other) is some(sibling) {
        leaves_room(as_sibling(own, sibling), day, twins, limits)
      }
    }
  }
}

pub spec fn as_sibling(calf: Animal, other: Animal) -> Sibling {
  Sibling { born: other.life.born, is_marked_twin: calf.is_twin and other.is_twin }
}

pub spec fn has_day_for_dam(calf: Animal, dam: Animal, limits: Limits) -> Bool {
  any day: Int {
    calf.life.born.has(day) and could_deliver(dam.life, day, limits)
  }
}

// Whether one day of conception and one of birth suit both parents' own records.
pub spec fn has_day_for_pair(calf: Animal, dam: Animal, sire: Animal, limits: Limits) -> Bool {
  any day: Int {
    calf.life.born.has(day) and suits_conception(day, dam, sire, limits)
  }
}

pub spec fn has_day_for_sire(calf: Animal, sire: Animal, limits: Limits) -> Bool {
  any day: Int {
    calf.life.born.has(day) and suits_sire(day, sire.life, limits)
  }
}

spec fn known_animal(herd: Herd, parent: Parent) -> Animal? {
  if parent is :known(id) { herd.animal(id) } else { none }
}

// Whether no day in the birth range follows one on which the recorded parents could have mated.
pub spec fn was_elsewhere(herd: Herd, id: AnimalId, limits: Limits) -> Bool {
  opaque
  calf = herd.animal(id) else return false
  dam = known_animal(herd, calf.dam) else return false
  sire = known_animal(herd, calf.sire) else return false
  not any day: Int {
    calf.life.born.has(day) and suits_mating(day, dam, sire, limits)
  }
}

pub spec fn pair_has_no_day(herd: Herd, id: AnimalId, limits: Limits) -> Bool {
  opaque
  calf = herd.animal(id) else return false
  dam = known_animal(herd, calf.dam) else return false
  sire = known_animal(herd, calf.sire) else return false
  not has_day_for_pair(calf, dam, sire, limits)
}

// Whether the animal's own dates and yard records let it be this parent, along with any mate's.
pub spec fn has_day_as(
  herd: Herd,
  link: Link,
  id: AnimalId,
  mate: AnimalId?,
  limits: Limits,
) -> Bool {
  opaque
  calf = herd.animal(link.calf) else return false
  parent = herd.animal(id) else return false
  if mate is some(mate_id) {
    other = herd.animal(mate_id) else return false
    return match link.role {
      :dam => has_day_for_pair(calf, parent, other, limits)
      :sire => has_day_for_pair(calf, other, parent, limits)
    }
  }

  match link.role {
    :dam => has_day_for_dam(calf, parent, limits)
    :sire => has_day_for_sire(calf, parent, limits)
  }
}

pub spec fn pair_fails_a_marker(herd: Herd, id: AnimalId) -> Bool {
  opaque
  calf = herd.animal(id) else return false
  dam = known_animal(herd, calf.dam) else return false
  sire = known_animal(herd, calf.sire) else return false
  any marker: MarkerId {
    not agrees(
      genotype_at(calf.readings, marker),
      genotype_at(dam.readings, marker),
      genotype_at(sire.readings, marker),
    )
  }
}

// Whether one end of the other calf's range is a full gap from every day in this one's.
spec fn is_far(born: Span, other: Span, limits: Limits) -> Bool {
  other.last - limits.calving_gap >= born.last
    or other.first + limits.calving_gap <= born.first
    or other.last - other.first >= 2 * limits.calving_gap - 1
}

pub proof fn far_calves_change_nothing(
  herd: Herd,
  calf: AnimalId,
  dam: AnimalId,
  near: [AnimalId],
  all: [AnimalId],
  limits: Limits,
) {
  require Int(calf) < herd.animals.size, every other in near { all.has(other) }
  require every other in all {
    near.has(other)
      or (herd.animal(other) is some(sibling)
        and is_far(herd.animals[calf].life.born, sibling.life.born, limits))
  }

  claim every twins: Twins {
    has_day_beside(herd, calf, dam, near, twins, limits)
      == has_day_beside(herd, calf, dam, all, twins, limits)
  }
}
