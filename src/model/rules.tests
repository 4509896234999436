// A slow model of the checker, which tries every day and every pair of copies. It's written from
// the spec, and shares none of the checker's logic. The other tests in this folder compare the two.
import ../breeding { Limits }

pub const herd_size = 7
pub const everyone = List.filled_by(herd_size, number => number)
pub const markers = [0, 1, 2]
pub const unread = 0  // for a paddock or a copy of a marker

// A birth range with a blank end runs this far from day 0, which leaves room for every calf.
pub const horizon = 100

pub data Beast {
  tag_count: Int,  // how many it has worn
  is_female: Bool,
  born: List<Int>,  // every day in its range
  died: Int?,
  is_twin: Bool,
  parents: [Int?; 2],
  moves: List<(Int, Int)>,         // each a day and a paddock
  copies: List<[Int; 2]>,          // of each marker
  events: List<(Int, Text)> = [],  // each a day and what events.csv calls it
}

pub data Model { beasts: List<Beast>, limits: Limits, ignored: Set<(Int, Int)> = Set() }

pub fn days_from(first: Int, last: Int) -> List<Int> {
  List.filled_by(last - first + 1, day => first + day)
}

pub fn Model.parent(self, calf: Int, role: Int) -> Int? {
  if @ignored.has((calf, role)) { none } else { @beasts[calf].parents[role] }
}

fn Model.descends_from(self, animal: Int, ancestor: Int, steps: Int = herd_size) -> Bool {
  animal == ancestor
    or (steps > 0 and [0, 1].any(role => {
      @parent(animal, role) is some(parent) and @descends_from(parent, ancestor, steps - 1)
    }))
}

fn Beast.could_be_in(self, paddock: Int, day: Int) -> Bool {
  moved = @moves.map(move => move.0).filter(date => date < day).max() else return true
  @moves.any(((date, to)) => (date == day or date == moved) and (to == unread or to == paddock))
}

pub fn Beast.is_of_age(self, day: Int, limits: Limits) -> Bool {
  day - @born[0] >= limits.breeding_age
}

pub fn Beast.has_event(self, name: Str, when: fn(Int) -> Bool) -> Bool {
  @events.any(((day, event)) => event == name and when(day))
}

fn conceptions_for(day: Int, limits: Limits) -> List<Int> {
  days_from(day - limits.max_gestation, day - limits.min_gestation)
}

fn Beast.could_conceive(self, day: Int, limits: Limits) -> Bool {
  @is_of_age(day, limits) and not @has_event("spayed", date => date < day)
}

fn Beast.could_calve(self, day: Int, limits: Limits) -> Bool {
  not (@died is some(died) and died < day)
    and conceptions_for(day, limits).any(conceived => @could_conceive(conceived, limits))
}

fn Beast.could_carry(self, conceived: Int, day: Int, limits: Limits) -> Bool {
  @could_conceive(conceived, limits)
    and not @has_event("empty", date => conceived + limits.detection_age <= date < day)
}

pub fn Model.calves_of(self, dam: Int) -> List<Int> {
  everyone.filter(calf => @parent(calf, 0) == dam)
}

pub fn Model.narrowest_first(self, calves: [Int]) -> List<Int> {
  calves.sorted_by(calf => @beasts[calf].born.size)
}

// Whether these calves can all be given a day at once. It tries every day for each in turn, and
// `given` has the days of those that come first. It fails soonest if the narrow ranges lead.
pub fn Model.can_space(
  self,
  dam: Int,
  calves: [Int],
  may_be_twins: fn(Int, Int) -> Bool,
  given: [Int] = [],
) -> Bool {
  calf = calves.get(given.size) else return true
  @beasts[calf].born.any(day => {
    for at, other_day in given {
      apart = (day - other_day).abs()
      if apart < @limits.calving_gap and not (apart <= 1 and may_be_twins(calf, calves[at])) {
        return false
      }
    }

    @beasts[dam].could_calve(day, @limits) and @can_space(dam, calves, may_be_twins, given + [day])
  })
}

// Marked twins are left aside.
pub fn Model.is_crowded(self, dam: Int, calves: [Int], any_twin: Bool = false) -> Bool {
  singles = @narrowest_first(calves).filter(calf => not @beasts[calf].is_twin)
  not @can_space(dam, singles, (_, _) => any_twin)
}

pub fn Model.would_crowd(self, calf: Int, cow: Int, any_twin: Bool = false) -> Bool {
  @is_crowded(cow, @calves_of(cow) + [calf], any_twin)
}

fn Model.dam_works(self, calf: Int, dam: Int, day: Int, any_twin: Bool) -> Bool {
  cow = @beasts[dam]
  if not cow.could_calve(day, @limits) { return false }
  if not conceptions_for(day, @limits).any(conceived => cow.could_carry(conceived, day, @limits)) {
    return false
  }

  for other, sibling in @beasts {
    if other == calf or @parent(other, 0) != dam { continue }
    are_twins = any_twin or (sibling.is_twin and @beasts[calf].is_twin)
    if not sibling.born.any(
      born => (day - born).abs() >= @limits.calving_gap or (are_twins and (day - born).abs() <= 1)
    ) {
      return false
    }
  }

  true
}

pub fn Model.has_day(self, calf: Int, dam: Int, any_twin: Bool) -> Bool {
  @beasts[calf].born.any(day => @dam_works(calf, dam, day, any_twin))
}

// With `just_meeting`, the dam's own dates are left aside.
fn Model.sire_works(self, sire: Int, dam: Int?, day: Int, just_meeting: Bool = false) -> Bool {
  bull = @beasts[sire]
  conceptions_for(day, @limits).any(conceived => {
    if bull.died is some(died) and died < conceived { return false }
    if not bull.is_of_age(conceived, @limits) { return false }
    if bull.has_event("castrated", date => date < conceived) { return false }
    cow = @beasts[dam else return true]
    if not (just_meeting or cow.could_carry(conceived, day, @limits)) { return false }
    [1, 2, 3, 4].any(
      paddock => bull.could_be_in(paddock, conceived) and cow.could_be_in(paddock, conceived)
    )
  })
}

fn Model.inherits(self, calf: Int, dam: Int?, sire: Int?, marker: Int) -> Bool {
  own = @beasts[calf].copies[marker]
  [1, 2, 3].any(first => [1, 2, 3].any(second => {
    (own[0] == unread or own[0] == first)
      and (own[1] == unread or own[1] == second)
      and ((@carries(dam, marker, first) and @carries(sire, marker, second))
        or (@carries(dam, marker, second) and @carries(sire, marker, first)))
  }))
}

fn Model.carries(self, parent: Int?, marker: Int, allele: Int) -> Bool {
  copies = @beasts[parent else return true].copies[marker]
  copies.has(allele) or copies.has(unread)
}

// How many markers agree, of those that were fully read in both animals.
pub fn Model.backing(self, calf: Int, parent: Int) -> Int {
  markers.count(marker => {
    [calf, parent].all(animal => not @beasts[animal].copies[marker].has(unread))
      and @inherits(calf, parent, none, marker)
  })
}

// Whether the dates and markers allow these parents. One that's none isn't known.
pub fn Model.allows(self, calf: Int, dam: Int?, sire: Int?, any_twin: Bool = true) -> Bool {
  markers.all(marker => @inherits(calf, dam, sire, marker)) and @beasts[calf].born.any(day => {
    (dam.map(cow => @dam_works(calf, cow, day, any_twin)) else true)
      and (sire.map(bull => @sire_works(bull, dam, day)) else true)
  })
}

// Whether an animal could fill one of the calf's two places, with `mate` in the other.
pub fn Model.fits(
  self,
  calf: Int,
  role: Int,
  animal: Int,
  mate: Int?,
  any_twin: Bool = true,
) -> Bool {
  @beasts[animal].is_female == (role == 0)
    and not @descends_from(animal, calf)
    and if role == 0 { @allows(calf, animal, mate, any_twin) } else { @allows(calf, mate, animal) }
}

// Whether a recorded parent can't be right, even with twins. A sire has to have met the recorded
// dam.
pub fn Model.rules_out(self, calf: Int, role: Int) -> Bool {
  parent = @parent(calf, role) else return false
  parent == calf
    or @beasts[parent].is_female != (role == 0)
    or markers.any(marker => not @inherits(calf, parent, none, marker))
    or not @beasts[calf].born.any(day => {
      if role == 0 { return @dam_works(calf, parent, day, any_twin: true) }
      @sire_works(parent, @parent(calf, 0), day, just_meeting: true)
    })
}

pub fn Model.without(self, name: Str) -> Model {
  var model = self
  for edit beast in model.beasts { beast.events.retain(((_, event)) => event != name) }
  model
}
