// Each dam's recorded calves.
import ./breeding { Limits, Sibling, calving_life, too_close_to }
import ./days { Span }
import ./herd { AnimalId, Herd, Link }
import ./spacing { crowded_stretches }

pub type Calvings { pub readonly by_dam: SideTable<AnimalId, List<AnimalId>> }

// Only has the calves whose link to their dam passes `should_count`.
pub fn Calvings.new(herd: Herd, should_count: fn(Link) -> Bool) -> Calvings {
  var by_dam = SideTable<AnimalId, List<AnimalId>>.filled(herd.animals, [])
  for calf: AnimalId, animal in herd.animals {
    if animal.dam is :known(dam) and should_count(Link { calf, role: :dam }) {
      by_dam[dam].push(calf)
    }
  }

  Calvings { by_dam }
}

// The dam's other calves that are too close to at least one day in this calf's birth range.
pub fn Calvings.near(
  self,
  herd: Herd,
  calf: AnimalId,
  dam: AnimalId,
  limits: Limits,
) -> List<AnimalId> {
  born = herd.animals[calf].life.born
  @by_dam[dam].filter(other => {
    other != calf and too_close_to(herd.animals[other].life.born, limits).overlaps(born)
  })
}

// The days on which this dam could have had this calf, if it needs a calving to itself. A marked
// twin doesn't, and there's always room in a range that has an open end.
pub fn range_to_space(herd: Herd, calf: AnimalId, dam: AnimalId, limits: Limits) -> Span? {
  animal = herd.animals[calf]
  range = animal.life.born.intersection(calving_life(herd.animals[dam].life, limits))
  if range.has_start() and range.has_end() and not animal.is_twin { range } else { none }
}

// The groups among these calves of one dam that can't be spaced. Each keeps the calves' order.
pub fn crowded_groups(
  herd: Herd,
  dam: AnimalId,
  calves: [AnimalId],
  limits: Limits,
) -> List<List<AnimalId>> {
  ranges = calves.filter_map(calf => range_to_space(herd, calf, dam, limits))
  crowded_stretches(ranges, limits.calving_gap).map(stretch => calves.filter(calf => {
    range_to_space(herd, calf, dam, limits) is some(range) and stretch.includes(range)
  }))
}

pub fn as_siblings(herd: Herd, calf: AnimalId, others: [AnimalId]) -> List<Sibling> {
  others.map(other => Sibling {
    born: herd.animals[other].life.born,
    is_marked_twin: herd.animals[calf].is_twin and herd.animals[other].is_twin,
  })
}
