// Each dam's recorded calves.
import ./breeding { Limits, Sibling, Twins, calving_life, could_calve, too_close_to }
import ./days { Span, far_future, long_ago }
import ./exclusion { far_calves_change_nothing, has_day_beside }
import ./herd { AnimalId, Herd, Link, ids_below }
import ./spacing { crowded_stretches, has_spacing }

pub type Calvings { pub readonly by_dam: SideTable<AnimalId, List<AnimalId>> }

// Only has the calves whose link to their dam passes `should_count`.
pub fn Calvings.new(herd: Herd, should_count: fn(Link) -> Bool) -> Calvings {
  claim result.by_dam.items.size == herd.animals.size
  claim every dam: AnimalId {
    if Int(dam) < herd.animals.size {
      result.by_dam[dam]
        == herd.calves_of(dam).filter(calf => should_count(Link { calf, role: :dam }))
    }
  }

  var by_dam = SideTable<AnimalId, List<AnimalId>>.filled(herd.animals, [])
  for calf: AnimalId, animal in herd.animals {
    invariant every dam: AnimalId {
      if Int(dam) < herd.animals.size {
        by_dam[dam]
          == ids_below(Int(calf))
            .filter(each => herd.is_calf_of(each, dam))
            .filter(each => should_count(Link { calf: each, role: :dam }))
      }
    }

    if animal.dam is :known(dam) and should_count(Link { calf, role: :dam }) {
      by_dam[dam].push(calf)
    }
  }

  Calvings { by_dam }
}

// Whether no recorded calf was left out.
pub spec fn Calvings.is_whole(self, herd: Herd) -> Bool {
  @by_dam.items.size == herd.animals.size and every dam: AnimalId {
    if Int(dam) < herd.animals.size { @by_dam[dam] == herd.calves_of(dam) }
  }
}

// The dam's other calves that are too close to at least one day in this calf's birth range.
pub fn Calvings.near(
  self,
  herd: Herd,
  calf: AnimalId,
  dam: AnimalId,
  limits: Limits,
) -> List<AnimalId> {
  // Leaving out the rest changes no verdict.
  claim every twins: Twins {
    has_day_beside(herd, calf, dam, result, twins, limits)
      == has_day_beside(herd, calf, dam, @by_dam[dam].filter(other => other != calf), twins, limits)
  }

  born = herd.animals[calf].life.born
  near = @by_dam[dam].filter(other => {
    other != calf and too_close_to(herd.animals[other].life.born, limits).overlaps(born)
  })

  proof far_calves_change_nothing(
    herd,
    calf,
    dam,
    near,
    @by_dam[dam].filter(other => other != calf),
    limits,
  )
  near
}

// What's left of a calf's birth range by its dam's breeding life. It's none for a marked twin,
// and if blank dates leave either end open.
spec fn own_range(herd: Herd, calf: AnimalId, dam: AnimalId, limits: Limits) -> Span? {
  animal = try herd.animal(calf)
  cow = (try herd.animal(dam)).life
  first = max(animal.life.born.first, cow.born.first + limits.breeding_age + limits.min_gestation)
  due_by = match cow.spayed?.day {
    none => far_future
    some(day) if day < cow.born.first + limits.breeding_age => day
    some(day) => day + limits.max_gestation
  }

  last = min(min(animal.life.born.last, due_by), cow.died else far_future)
  if animal.is_twin or first <= long_ago / 2 or last >= far_future / 2 { return none }
  Span { first, last }
}

// Whether the dam could have had all of these calves a calving gap apart, marked twins aside.
pub spec fn could_bear(herd: Herd, dam: AnimalId, calves: [AnimalId], limits: Limits) -> Bool {
  opaque
  has_spacing(calves.filter_map(calf => own_range(herd, calf, dam, limits)), limits.calving_gap)
}

// The days on which this dam could have had this calf, if it needs a calving to itself. A marked
// twin doesn't, and there's always room in a range that has an open end.
pub fn range_to_space(herd: Herd, calf: AnimalId, dam: AnimalId, limits: Limits) -> Span? {
  claim result == own_range(herd, calf, dam, limits)

  // The calf loses no day on which she could have had it, and gains none.
  claim if result is some(days) {
    every day: Int {
      days.has(day)
        == (herd.animals[calf].life.born.has(day)
          and could_calve(herd.animals[dam].life, day, limits))
    }
  }

  animal = herd.animals[calf]
  range = animal.life.born.intersection(calving_life(herd.animals[dam].life, limits))
  if range.has_start() and range.has_end() and not animal.is_twin { range } else { none }
}

// The groups among these calves of one dam that can't be spaced. Each keeps the calves' order.
pub fn crowded_groups(
  herd: Herd,
  dam: AnimalId,
  calves: [AnimalId],
  limits: Limits,
) -> List<List<AnimalId>> {
  // Some of the calves are called crowded just when they can't all be spaced by the gap in use.
  claim if could_bear(herd, dam, calves, limits) {
    result.is_empty()
  } else {
    result.any(group => not group.is_empty())
  }

  claim every group in result {
    every calf in group { calves.has(calf) }
  }

  ranges = calves.filter_map(calf => range_to_space(herd, calf, dam, limits))
  crowded_stretches(ranges, limits.calving_gap).map(stretch => calves.filter(calf => {
    range_to_space(herd, calf, dam, limits) is some(range) and stretch.includes(range)
  }))
}

pub fn as_siblings(herd: Herd, calf: AnimalId, others: [AnimalId]) -> List<Sibling> {
  others.map(other => Sibling {
    born: herd.animals[other].life.born,
    is_marked_twin: herd.animals[calf].is_twin and herd.animals[other].is_twin,
  })
}
