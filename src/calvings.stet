// Each dam's recorded calves.
import ./breeding { Limits, Sibling, too_close_to }
import ./herd { AnimalId, Herd, Link }

pub type Calvings { by_dam: SideTable<AnimalId, List<AnimalId>> }

// Only has the calves whose link to their dam passes `should_count`.
pub fn Calvings.new(herd: Herd, should_count: fn(Link) -> Bool) -> Calvings {
  var by_dam = SideTable<AnimalId, List<AnimalId>>.filled(herd.animals, [])
  for calf: AnimalId, animal in herd.animals {
    if animal.dam is :known(dam) and should_count(Link { calf, role: :dam }) {
      by_dam[dam].push(calf)
    }
  }

  Calvings { by_dam }
}

// The dam's other calves that are too close to at least one day in this calf's birth range.
pub fn Calvings.near(
  self,
  herd: Herd,
  calf: AnimalId,
  dam: AnimalId,
  limits: Limits,
) -> List<AnimalId> {
  born = herd.animals[calf].life.born
  @by_dam[dam].filter(other => {
    other != calf and too_close_to(herd.animals[other].life.born, limits).overlaps(born)
  })
}

pub fn as_siblings(herd: Herd, calf: AnimalId, others: [AnimalId]) -> List<Sibling> {
  others.map(other => Sibling {
    born: herd.animals[other].life.born,
    is_marked_twin: herd.animals[calf].is_twin and herd.animals[other].is_twin,
  })
}
