// Works out whether a conflict would go away if one entry were corrected.
import ./breeding { DamFit, Limits, PairFit, Sibling, calving_life, dam_fit, pair_fit, sire_fits }
import ./conflicts { Conflict }
import ./days { Span, all_time }
import ./entries { Entry }
import ./herd { Animal, AnimalId, Herd, Link, Role }

// A date or a move may rule out only days that something else does too. It's still shown in the
// evidence, but it isn't what's wrong.
pub fn could_settle(herd: Herd, conflict: Conflict, entry: Entry, limits: Limits) -> Bool {
  // A conflict only names the parents and siblings that it needs.
  if entry is :parent(_) { return true }

  Link { calf, role } = conflict.links[0]
  corrected = Corrected { herd, calf, entry, limits }
  match conflict.reason {
    :outside_breeding_life if role is :sire => corrected.sire_fits()
    :outside_breeding_life =>
      calving_life(corrected.parent(:dam).life, limits).overlaps(corrected.born(calf))
    :tested_empty => corrected.dam_fit([]) is :fits
    :too_close(siblings) => corrected.dam_fit(siblings) is not :no_day
    :only_as_twin(siblings) => corrected.dam_fit(siblings) is :fits
    :elsewhere => corrected.pair_fit([]) is not :never_met
    :no_shared_day(siblings) => corrected.pair_fit(siblings) is :fits | :dam_too_young | :dam_events
    :dam_too_young(siblings) => corrected.pair_fit(siblings) is :fits | :dam_events
    :dam_events(siblings) => corrected.pair_fit(siblings) is :fits
    :unknown_tag | :wrong_sex | :ancestry_loop(_) | :markers(_) => true
    // Only the recorded dam is suspected for a calf that clashes with a great many.
    :too_close_to_many(_) => false
    // It may take several corrections to make room for so many calves.
    :crowded_group => true
  }
}

// A calf's records, with one entry corrected in the way that leaves the most days open.
type Corrected { herd: read Herd, calf: AnimalId, entry: Entry, limits: Limits }

fn Corrected.sire_fits(self) -> Bool { sire_fits(@born(@calf), @parent(:sire).life, @limits) }

fn Corrected.dam_fit(self, siblings: [AnimalId]) -> DamFit {
  dam_fit(@born(@calf), @parent(:dam).life, @as_siblings(siblings), @limits)
}

fn Corrected.pair_fit(self, siblings: [AnimalId]) -> PairFit {
  pair_fit(@born(@calf), @parent(:dam), @parent(:sire), @as_siblings(siblings), @limits)
}

fn Corrected.born(self, id: AnimalId) -> Span {
  if @entry == :birth(id) { all_time } else { @herd.animals[id].life.born }
}

fn Corrected.as_siblings(self, others: [AnimalId]) -> List<Sibling> {
  others.map(other => Sibling {
    born: @born(other),
    is_marked_twin: (@herd.animals[@calf].is_twin and @herd.animals[other].is_twin)
      or @entry == :twin_marks(min(@calf, other), max(@calf, other)),
  })
}

fn Corrected.parent(self, role: Role) -> Animal {
  id = @herd.known_parent(Link { calf: @calf, role })
  var parent = @herd.animals[id]
  parent.life.born = @born(id)
  if @entry == :death(id) { parent.life.died = none }
  if @entry is :event(_, event) {
    if parent.life.castrated == event { parent.life.castrated = none }
    if parent.life.spayed == event { parent.life.spayed = none }
    parent.life.empty_tests.retain(test => test != event)
  }

  // The other stays are left out, since they've already been found not to help.
  if @entry is :move(animal, line, instead) and animal == id {
    parent.stays.retain(stay => stay.move?.line == line)
    for edit stay in parent.stays {
      if edit stay.move is some(move) { move.paddock = instead }
    }
  }

  parent
}
