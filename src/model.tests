// Compares the whole checker with a slow model that tries every day and every pair of copies. The
// model is written from the spec, and only shares the way that a date is printed.
import random
import ./blame { assign_blame, blamable }
import ./breeding { Limits }
import ./candidates { Search }
import ./conflicts { Conflict, find_conflicts }
import ./days { all_time, day_text }
import ./entries { Entry, suspected_entries }
import ./evidence
import ./grounds { grounds_of }
import ./helpers { herd_of, link_name }
import ./herd { AnimalId, Herd, Link, Role }
import ./paddocks { Move, Stay }
import ./report
import ./review { Review }
import ./trust { Suspect }

const herd_size = 7
const everyone = List.filled_by(herd_size, number => number)
const markers = [0, 1, 2]
const unread = 0  // for a paddock or a copy of a marker

// A birth range with a blank end runs this far from day 0, which leaves room for every calf.
const horizon = 100

data Beast {
  tag_count: Int,  // how many it has worn
  is_female: Bool,
  born: List<Int>,  // every day in its range
  died: Int?,
  is_twin: Bool,
  parents: [Int?; 2],
  moves: List<(Int, Int)>,         // each a day and a paddock
  copies: List<[Int; 2]>,          // of each marker
  events: List<(Int, Text)> = [],  // each a day and what events.csv calls it
}

data Model { beasts: List<Beast>, limits: Limits, ignored: Set<(Int, Int)> = Set() }

fn days_from(first: Int, last: Int) -> List<Int> {
  List.filled_by(last - first + 1, day => first + day)
}

// Lives are a few days long here, so that every limit is often met exactly.
fn draw_limits(edit rng: random.Rng) -> Limits {
  min_gestation = rng.between(1, 3)
  Limits {
    min_gestation,
    max_gestation: min_gestation + rng.below(5),
    calving_gap: rng.between(3, 6),
    breeding_age: rng.between(1, 3),
  }
}

fn draw_birth(edit rng: random.Rng, first: Int, width: Int) -> List<Int> {
  from = if rng.chance(0.08) { -horizon } else { first }
  days_from(from, if rng.chance(0.08) { horizon } else { first + width })
}

fn draw_beast(edit rng: random.Rng, number: Int) -> Beast {
  first = number * 2 + rng.below(8)
  width = rng.below(7)
  var parents: [Int?; 2] = [none, none]
  for role in 0..2 {
    // Mostly one of the first few of the right sex, so that calves often share a dam.
    if rng.chance(0.7) { parents[role] = role + 2 * rng.below(2) }
    if rng.chance(0.05) { parents[role] = rng.below(herd_size) }
  }

  Beast {
    tag_count: rng.between(1, 3),
    is_female: number % 2 == 0,
    born: draw_birth(edit rng, first, width),
    died: if rng.chance(0.2) { first + rng.below(15) } else { none },
    is_twin: rng.chance(0.3),
    parents: if number < 2 and rng.chance(0.9) { [none, none] } else { parents },
    moves: List.filled_by(rng.below(4), _ => (rng.below(16), rng.below(5))),
    copies: markers.map(_ => if rng.chance(0.7) {
      [rng.below(4), rng.below(4)]
    } else {
      [unread, unread]
    }),
  }
}

// Any of the tags that the animal has worn, in either case.
fn Model.any_tag(self, edit rng: random.Rng, animal: Int?) -> Text {
  number = animal else return ""
  "{if rng.chance(0.5) { "T" } else { "t" }}{number}-{rng.below(@beasts[number].tag_count)}"
}

fn date_cell(day: Int?) -> Text {
  if day is some(known) and known.abs() != horizon { day_text(known) } else { "" }
}

// Any of the ways that a laboratory or a spreadsheet might write this copy.
fn any_spelling(edit rng: random.Rng, allele: Int) -> Text {
  (sign, size) = if allele == unread and rng.chance(0.5) {
    ("-", rng.below(4))
  } else {
    ("", allele)
  }

  "{sign}{size.zero_pad(rng.between(1, 3))}{["", ".0", ".00"][rng.below(3)]}"
}

// The rows of each file, without its header.
data Rows { animals: Text, movements: Text, markers: Text, tags: Text, events: Text }

fn Rows.as_herd(self) -> Herd { herd_of(@animals, @movements, @markers, @tags, @events) }

fn Model.as_herd(self, seed: u64, is_reversed: Bool = false, spelling: u64 = 0) -> Herd {
  @as_rows(seed, is_reversed, spelling).as_herd()
}

fn Model.as_rows(self, seed: u64, is_reversed: Bool = false, spelling: u64 = 0) -> Rows {
  var rng = random.new(~seed), speller = random.new(seed ^ spelling), animals = List<Text>()
  var movements = List<Text>(), results = List<Text>(), changes = List<Text>()

  // The other files come out the same, whatever yard records there are.
  var events = List<Text>(), yard_rng = random.new(seed)
  for number, beast in @beasts {
    cells: List<Text> = [
      @any_tag(edit rng, number),
      if beast.is_female { "F" } else { "M" },
      date_cell(beast.born.first()),
      date_cell(beast.born.last()),
      @any_tag(edit rng, beast.parents[0]),
      @any_tag(edit rng, beast.parents[1]),
      date_cell(beast.died),
      if beast.is_twin { "yes" } else { "" },
    ]
    animals.push("{cells.join(",")}\n")
    for worn in 1..beast.tag_count { changes.push("T{number}-{worn - 1},T{number}-{worn}\n") }
    for (day, paddock) in beast.moves {
      name = if paddock == unread { "" } else { "P{paddock}" }
      movements.push("{@any_tag(edit rng, number)},{day_text(day)},{name}\n")
    }

    for (day, event) in beast.events {
      events.push("{@any_tag(edit yard_rng, number)},{day_text(day)},{event}\n")
    }

    for marker, copies in beast.copies {
      spelled = copies.map(allele => any_spelling(edit speller, allele))
      results.push("{@any_tag(edit rng, number)},M{marker},{spelled.join(",")}\n")
    }
  }

  rng.shuffle(edit movements)
  rng.shuffle(edit results)
  rng.shuffle(edit changes)
  yard_rng.shuffle(edit events)
  if is_reversed { animals.reverse() }
  Rows {
    animals: animals.join(""),
    movements: movements.join(""),
    markers: results.join(""),
    tags: changes.join(""),
    events: events.join(""),
  }
}

fn Model.parent(self, calf: Int, role: Int) -> Int? {
  if @ignored.has((calf, role)) { none } else { @beasts[calf].parents[role] }
}

fn Model.descends_from(self, animal: Int, ancestor: Int, steps: Int = herd_size) -> Bool {
  animal == ancestor
    or (steps > 0 and [0, 1].any(role => {
      @parent(animal, role) is some(parent) and @descends_from(parent, ancestor, steps - 1)
    }))
}

fn Beast.could_be_in(self, paddock: Int, day: Int) -> Bool {
  moved = @moves.map(move => move.0).filter(date => date < day).max() else return true
  @moves.any(((date, to)) => (date == day or date == moved) and (to == unread or to == paddock))
}

fn Beast.is_of_age(self, day: Int, limits: Limits) -> Bool { day - @born[0] >= limits.breeding_age }

fn Beast.has_event(self, name: Str, when: fn(Int) -> Bool) -> Bool {
  @events.any(((day, event)) => event == name and when(day))
}

fn conceptions_for(day: Int, limits: Limits) -> List<Int> {
  days_from(day - limits.max_gestation, day - limits.min_gestation)
}

fn Beast.could_conceive(self, day: Int, limits: Limits) -> Bool {
  @is_of_age(day, limits) and not @has_event("spayed", date => date < day)
}

fn Beast.could_calve(self, day: Int, limits: Limits) -> Bool {
  not (@died is some(died) and died < day)
    and conceptions_for(day, limits).any(conceived => @could_conceive(conceived, limits))
}

fn Beast.could_carry(self, conceived: Int, day: Int, limits: Limits) -> Bool {
  @could_conceive(conceived, limits)
    and not @has_event("empty", date => conceived + limits.detection_age <= date < day)
}

fn Model.calves_of(self, dam: Int) -> List<Int> { everyone.filter(calf => @parent(calf, 0) == dam) }

fn Model.narrowest_first(self, calves: [Int]) -> List<Int> {
  calves.sorted_by(calf => @beasts[calf].born.size)
}

// Whether these calves can all be given a day at once. It tries every day for each in turn, and
// `given` has the days of those that come first. It fails soonest if the narrow ranges lead.
fn Model.can_space(
  self,
  dam: Int,
  calves: [Int],
  may_be_twins: fn(Int, Int) -> Bool,
  given: [Int] = [],
) -> Bool {
  calf = calves.get(given.size) else return true
  @beasts[calf].born.any(day => {
    for at, other_day in given {
      apart = (day - other_day).abs()
      if apart < @limits.calving_gap and not (apart <= 1 and may_be_twins(calf, calves[at])) {
        return false
      }
    }

    @beasts[dam].could_calve(day, @limits) and @can_space(dam, calves, may_be_twins, given + [day])
  })
}

// Marked twins are left aside.
fn Model.is_crowded(self, dam: Int, calves: [Int], any_twin: Bool = false) -> Bool {
  singles = @narrowest_first(calves).filter(calf => not @beasts[calf].is_twin)
  not @can_space(dam, singles, (_, _) => any_twin)
}

fn Model.would_crowd(self, calf: Int, cow: Int, any_twin: Bool = false) -> Bool {
  @is_crowded(cow, @calves_of(cow) + [calf], any_twin)
}

fn Model.dam_works(self, calf: Int, dam: Int, day: Int, any_twin: Bool) -> Bool {
  cow = @beasts[dam]
  if not cow.could_calve(day, @limits) { return false }
  if not conceptions_for(day, @limits).any(conceived => cow.could_carry(conceived, day, @limits)) {
    return false
  }

  for other, sibling in @beasts {
    if other == calf or @parent(other, 0) != dam { continue }
    are_twins = any_twin or (sibling.is_twin and @beasts[calf].is_twin)
    if not sibling.born.any(
      born => (day - born).abs() >= @limits.calving_gap or (are_twins and (day - born).abs() <= 1)
    ) {
      return false
    }
  }

  true
}

fn Model.has_day(self, calf: Int, dam: Int, any_twin: Bool) -> Bool {
  @beasts[calf].born.any(day => @dam_works(calf, dam, day, any_twin))
}

// With `just_meeting`, the dam's own dates are left aside.
fn Model.sire_works(self, sire: Int, dam: Int?, day: Int, just_meeting: Bool = false) -> Bool {
  bull = @beasts[sire]
  conceptions_for(day, @limits).any(conceived => {
    if bull.died is some(died) and died < conceived { return false }
    if not bull.is_of_age(conceived, @limits) { return false }
    if bull.has_event("castrated", date => date < conceived) { return false }
    cow = @beasts[dam else return true]
    if not (just_meeting or cow.could_carry(conceived, day, @limits)) { return false }
    [1, 2, 3, 4].any(
      paddock => bull.could_be_in(paddock, conceived) and cow.could_be_in(paddock, conceived)
    )
  })
}

fn Model.inherits(self, calf: Int, dam: Int?, sire: Int?, marker: Int) -> Bool {
  own = @beasts[calf].copies[marker]
  [1, 2, 3].any(first => [1, 2, 3].any(second => {
    (own[0] == unread or own[0] == first)
      and (own[1] == unread or own[1] == second)
      and ((@carries(dam, marker, first) and @carries(sire, marker, second))
        or (@carries(dam, marker, second) and @carries(sire, marker, first)))
  }))
}

fn Model.carries(self, parent: Int?, marker: Int, allele: Int) -> Bool {
  copies = @beasts[parent else return true].copies[marker]
  copies.has(allele) or copies.has(unread)
}

// How many markers agree, of those that were fully read in both animals.
fn Model.backing(self, calf: Int, parent: Int) -> Int {
  markers.count(marker => {
    [calf, parent].all(animal => not @beasts[animal].copies[marker].has(unread))
      and @inherits(calf, parent, none, marker)
  })
}

// Whether the dates and markers allow these parents. One that's none isn't known.
fn Model.allows(self, calf: Int, dam: Int?, sire: Int?, any_twin: Bool = true) -> Bool {
  markers.all(marker => @inherits(calf, dam, sire, marker)) and @beasts[calf].born.any(day => {
    (dam.map(cow => @dam_works(calf, cow, day, any_twin)) else true)
      and (sire.map(bull => @sire_works(bull, dam, day)) else true)
  })
}

// Whether an animal could fill one of the calf's two places, with `mate` in the other.
fn Model.fits(self, calf: Int, role: Int, animal: Int, mate: Int?, any_twin: Bool = true) -> Bool {
  @beasts[animal].is_female == (role == 0)
    and not @descends_from(animal, calf)
    and if role == 0 { @allows(calf, animal, mate, any_twin) } else { @allows(calf, mate, animal) }
}

// Whether a recorded parent can't be right, even with twins. A sire has to have met the recorded
// dam.
fn Model.rules_out(self, calf: Int, role: Int) -> Bool {
  parent = @parent(calf, role) else return false
  parent == calf
    or @beasts[parent].is_female != (role == 0)
    or markers.any(marker => not @inherits(calf, parent, none, marker))
    or not @beasts[calf].born.any(day => {
      if role == 0 { return @dam_works(calf, parent, day, any_twin: true) }
      @sire_works(parent, @parent(calf, 0), day, just_meeting: true)
    })
}

fn draw_herd(seed: u64) -> Model {
  var rng = random.new(seed)
  beasts = everyone.map(number => draw_beast(edit rng, number))
  Model { beasts, limits: draw_limits(edit rng) }
}

// One cow, and calves whose ranges are mostly wide enough for any two of them to fit.
fn draw_cow_and_calves(seed: u64) -> Model {
  var rng = random.new(seed)
  spread = 1 + rng.below(30)
  beasts = everyone.map(number => {
    first = if number == 0 { rng.below(5) } else { 3 + rng.below(spread) }
    width = if rng.chance(0.2) { rng.below(3) } else { 5 + rng.below(7) }
    Beast {
      tag_count: rng.between(1, 3),
      is_female: number == 0,
      born: draw_birth(edit rng, first, width),
      died: if number == 0 and rng.chance(0.3) { 10 + rng.below(25) } else { none },
      is_twin: rng.chance(0.1),
      parents: [if number > 0 and rng.chance(0.7) { 0 } else { none }, none],
      moves: [],
      copies: markers.map(_ => [unread, unread]),
    }
  })

  Model { beasts, limits: draw_limits(edit rng) }
}

fn draw_events(edit rng: random.Rng, beast: Beast) -> List<(Int, Text)> {
  from = max(beast.born[0], 0)
  var events = List<(Int, Text)>()
  if rng.chance(0.4) {
    events.push((from + rng.below(15), if beast.is_female { "spayed" } else { "castrated" }))
  }

  if beast.is_female {
    for day in Set.of(List.filled_by(rng.below(8), _ => from + rng.below(22))) {
      events.push((day, if rng.chance(0.8) { "empty" } else { "pregnant" }))
    }
  }

  if rng.chance(0.2) { events + events } else { events }
}

fn Model.with_events(self, seed: u64) -> Model {
  var model = self, rng = random.new(seed +% 1)
  for edit beast in model.beasts { beast.events = draw_events(edit rng, beast) }

  // A test only costs a day of birth if it can find even the shortest pregnancy.
  longer = rng.below(4)
  model.limits.max_gestation += longer
  model.limits.min_gestation += longer
  model.limits.detection_age = rng.between(1, 3)
  model
}

fn Model.without(self, name: Str) -> Model {
  var model = self
  for edit beast in model.beasts { beast.events.retain(((_, event)) => event != name) }
  model
}

// Each herd is tried without yard records, and then with some.
fn Model.with_any_events(self, seed: u64) -> Model {
  if each(false, true) { @with_events(seed) } else { self }
}

fn draw(seed: u64) -> Model { draw_herd(seed).with_any_events(seed) }

fn draw_family(seed: u64) -> Model { draw_cow_and_calves(seed).with_any_events(seed) }

fn draw_either(seed: u64) -> Model {
  if each(false, true) { draw_family(seed) } else { draw(seed) }
}

fn link_at(herd: Herd, calf: Int, role: Int) -> Link {
  Link { calf: AnimalId.at(herd.animals, calf), role: Role.all[role] }
}

test "each animal has all of its tags, and is named by the last" (seed: u64) {
  model = draw(seed)
  for number, animal in model.as_herd(seed).animals {
    worn = List.filled_by(model.beasts[number].tag_count, at => "T{number}-{at}")
    expect animal.former_tags.sorted() + [animal.tag.upper_ascii()] == worn
  }
}

test "a parent is in conflict for one calf just when the model says so" (seed: u64) {
  model = draw(seed)
  herd = model.as_herd(seed)
  conflicts = Review(herd, model.limits).conflicts
  for calf, beast in model.beasts {
    for role, recorded in beast.parents {
      parent = recorded else continue
      link = link_at(herd, calf, role)
      own = conflicts.filter(conflict => {
        conflict.links.has(link)
          and not conflict.is_about_pair()
          and conflict.reason is not :crowded_group
      })

      expect own.is_empty() == model.fits(calf, role, parent, none, any_twin: false)
      expect own.all(conflict => conflict.reason is :only_as_twin(_))
        == model.fits(calf, role, parent, none)
    }

    [dam, sire] = beast.parents
    shared =
      conflicts.any(conflict => conflict.is_about_pair() and Int(conflict.links[0].calf) == calf)
    if model.allows(calf, dam, sire) {
      expect not shared
    } else {
      expect shared or not model.allows(calf, dam, none) or not model.allows(calf, none, sire)
    }
  }
}

test "a parent is only excluded if it can't be right, and is whenever it alone is blamed" (
  seed: u64,
) {
  model = draw_either(seed)
  herd = model.as_herd(seed)
  review = Review(herd, model.limits)
  for calf in everyone {
    for role in 0..2 {
      link = link_at(herd, calf, role)
      rivals = review.conflicts
        .filter(conflict => conflict.links.has(link))
        .flat_map(conflict => suspected_entries(herd, conflict, model.limits).keys())
      is_alone = review.blames.all(blame => {
        blame.links().all(blamed => blamed == link or not rivals.has(:parent(blamed)))
      })

      // A sire whose dam is excluded has a test of its own.
      has_no_dam = role == 1 and review.is_excluded(link_at(herd, calf, 0))
      if (is_alone and not has_no_dam) or review.is_excluded(link) {
        expect review.is_excluded(link) == model.rules_out(calf, role)
      }
    }
  }
}

test "a parent that's excluded is still ruled out without the others that are blamed" (seed: u64) {
  var model = draw_either(seed)
  herd = model.as_herd(seed)
  review = Review(herd, model.limits)
  blamed = review.blames.flat_map(blame => blame.links())
  for link in herd.links().filter(each => review.is_excluded(each)) {
    others = blamed.filter(other => other != link)
    model.ignored = Set.of(others.map(other => (Int(other.calf), Int(other.role))))
    expect model.rules_out(Int(link.calf), Int(link.role))
  }
}

test "if the dam is excluded, the sire is excluded just when he would be with no dam" (seed: u64) {
  var model = draw(seed)
  herd = model.as_herd(seed)
  review = Review(herd, model.limits)
  for calf in everyone.filter(each => review.is_excluded(link_at(herd, each, 0))) {
    model.ignored = Set.of([(calf, 0)])
    expect review.is_excluded(link_at(herd, calf, 1)) == model.rules_out(calf, 1)
  }
}

fn is_about_dates(conflict: Conflict) -> Bool {
  not conflict.is_about_pair()
    and conflict.reason is not :unknown_tag | :wrong_sex | :ancestry_loop(_) | :markers(_)
}

test "the calves that a cow is left with can all be spaced, and she loses none if all can" (
  seed: u64,
) {
  model = draw_either(seed)
  herd = model.as_herd(seed)
  conflicts = Review(herd, model.limits).conflicts.filter(conflict => is_about_dates(conflict))
  for dam in everyone {
    calves = model.calves_of(dam)
    undoubted =
      calves.filter(calf => not conflicts.any(each => each.links.has(link_at(herd, calf, 0))))
    expect not model.is_crowded(dam, undoubted)
    in_turn = model.narrowest_first(calves)
    if model.can_space(
      dam,
      in_turn,
      (a, b) => model.beasts[a].is_twin and model.beasts[b].is_twin,
    ) {
      // Her tests may still put a calf in doubt by itself.
      is_tested = model.beasts[dam].has_event("empty", _ => true)
      expect undoubted
        == calves.filter(calf => not is_tested or model.has_day(calf, dam, any_twin: false))
    }
  }
}

test "a group is crowded, has no calf that's clear of the rest, and excludes nobody" (seed: u64) {
  model = draw_either(seed)
  herd = model.as_herd(seed)
  review = Review(herd, model.limits)
  untested = find_conflicts(model.without("empty").as_herd(seed), model.limits)
  for conflict in review.conflicts.filter(conflict => conflict.reason is :crowded_group) {
    calves = conflict.links.map(link => Int(link.calf))
    dam = Int(herd.known_parent(conflict.links[0]))
    expect calves.is_sorted() and calves.all(calf => model.parent(calf, 0) == dam)
    expect model.is_crowded(dam, calves)
    for calf in calves {
      others = calves.filter(other => other != calf).flat_map(other => model.beasts[other].born)
      expect model.beasts[calf].born.any(
        day => others.any(other => (day - other).abs() < model.limits.calving_gap)
      )

      link = link_at(herd, calf, 0)
      expect untested.count(each => is_about_dates(each) and each.links.has(link)) == 1
      expect not (review.is_excluded(link) and model.fits(calf, 0, dam, model.parent(calf, 1)))
    }
  }
}

test "the crowded groups are the same without the pregnancy tests" (seed: u64) {
  tested = draw_cow_and_calves(seed).with_events(seed)
  groups = [tested, tested.without("empty")].map(model => {
    find_conflicts(model.as_herd(seed), model.limits).filter(each => each.reason is :crowded_group)
  })

  expect groups[0] == groups[1]
}

test "a test that finds a cow pregnant raises no doubt, and settles none" (seed: u64) {
  tested = draw_herd(seed).with_events(seed)
  conflicts = [tested, tested.without("pregnant")].map(
    model => find_conflicts(model.as_herd(seed), model.limits)
  )
  expect conflicts[0] == conflicts[1]
}

test "a group is crowded by just the dates that are shown, each of which costs a day" (seed: u64) {
  model = draw_family(seed)
  herd = model.as_herd(seed)
  cow = model.beasts[0]
  for conflict in find_conflicts(herd, model.limits) {
    if conflict.reason is not :crowded_group { continue }
    lines = evidence.describe(herd, conflict, model.limits)
    calves = conflict.links.map(link => Int(link.calf))
    expect model.as_shown(herd, lines).is_crowded(0, calves)

    days = calves.flat_map(calf => model.beasts[calf].born)
    var expected = calves.map(calf => "{herd.animals[calf].tag} was born")
    if days.any(day => not cow.is_of_age(day - model.limits.min_gestation, model.limits)) {
      expected.push("{herd.animals[0].tag} was born")
    }

    if cow.has_event("spayed", date => days.any(day => day - model.limits.max_gestation > date)) {
      expected.push("{herd.animals[0].tag} was spayed")
    }

    if cow.died is some(died) and days.any(day => day > died) {
      expected.push("{herd.animals[0].tag} died")
    }

    expect lines.size == 1 + expected.size
    for at, start in expected { expect lines[at + 1].starts_with(start) }
  }
}

// The model as a reader of these lines would know it, with every other date left blank.
fn Model.as_shown(self, herd: Herd, lines: [Text]) -> Model {
  var shown = self
  for number, edit beast in shown.beasts {
    own = lines.filter(line => line.starts_with("{herd.animals[number].tag} "))
    birth = own.filter(line => line.contains(" was born ")).join("")
    (first, last) = (beast.born[0], beast.born[beast.born.size - 1])
    beast.born = days_from(
      if birth.contains(day_text(first)) { first } else { -horizon },
      if birth.contains(day_text(last)) { last } else { horizon },
    )
    if not own.any(line => line.contains(" died on {date_cell(beast.died)}")) { beast.died = none }
    beast.events.retain(
      ((day, event)) => own.any(line => line.contains(" {event} on {day_text(day)}"))
    )
  }

  shown
}

test "the animals that could still fit are just those that the model allows" (seed: u64) {
  var model = draw_either(seed)
  herd = model.as_herd(seed)
  set_aside = Review(herd, model.limits).set_aside()
  search = Search(herd, set_aside, model.limits)
  model.ignored = Set.of(set_aside.map(link => (Int(link.calf), Int(link.role))))
  for calf in everyone {
    for role in 0..2 {
      expected = everyone.filter(animal => {
        animal != model.beasts[calf].parents[role]
          and model.fits(calf, role, animal, model.parent(calf, 1 - role))
          and not (role == 0 and model.would_crowd(calf, animal, any_twin: true))
      })

      found = search.candidates(herd, link_at(herd, calf, role))
      expect found.map(candidate => Int(candidate.id)).sorted() == expected
      for candidate in found {
        expect candidate.backing == model.backing(calf, Int(candidate.id))

        cow = Int(candidate.id)
        expect candidate.tested_pregnant == model.beasts[cow].has_event("pregnant", date => {
          days = model.beasts[calf].born
          date - (days[0] - model.limits.max_gestation) >= model.limits.detection_age
            and days.any(day => day >= date)
        })

        expect candidate.is_only_as_twin
          == (role == 0
            and (model.would_crowd(calf, cow)
              or not model.allows(calf, cow, none, any_twin: false)))
      }
    }
  }
}

test "every conflict is put down to just one entry or tie, which has a part in it" (seed: u64) {
  model = draw_either(seed)
  herd = model.as_herd(seed)
  review = Review(herd, model.limits)
  for at, conflict in review.conflicts {
    expect review.blames.count(blame => blame.explains.has(at)) == 1
    blame = review.blames[review.blame_for[at]]
    expect blame.explains.has(at)
    expect suspected_entries(herd, conflict, model.limits).has_any(Set.of(blame.entries()))
  }

  involved = blamable(herd, review.conflicts, review.limits)
  for blame in review.blames {
    for suspect in blame.suspects {
      expect blame.explains.count(at => involved[at].has(suspect)) == blame.count
    }
  }

  for link, positions in review.doubts {
    suspect = Suspect { entry: :parent(link) }
    expect not positions.is_empty() and positions.all(at => involved[at].has(suspect))
  }
}

test "nothing is blamed if the other untied entries explain all that it does" (seed: u64) {
  model = draw_either(seed)
  herd = model.as_herd(seed)
  review = Review(herd, model.limits)
  untied = review.blames.filter(blame => not blame.is_tie()).map(blame => blame.suspects[0])
  involved = blamable(herd, review.conflicts, review.limits)
  for blame in review.blames {
    others = Set.of(untied.filter(suspect => suspect != blame.suspects[0]))
    for suspect in blame.suspects {
      expect blame.explains.any(
        at => involved[at].has(suspect) and not involved[at].has_any(others)
      )
    }

    // A conflict that no tie has counts for the first entry that explains it.
    if blame.is_tie() { continue }
    for at in blame.explains {
      expect untied.first_where(suspect => involved[at].has(suspect)) == blame.suspects[0]
    }
  }
}

test "the same entries are blamed, and the same ones tie, whatever the order" (seed: u64) {
  model = draw_either(seed)
  herd = model.as_herd(seed)
  var conflicts = find_conflicts(herd, model.limits), rng = random.new(seed)
  in_order = tie_counts(herd, conflicts, model.limits)
  rng.shuffle(edit conflicts)
  expect tie_counts(herd, conflicts, model.limits) == in_order
}

// Each suspect that's blamed, with how many others it ties with.
fn tie_counts(herd: Herd, conflicts: [Conflict], limits: Limits) -> Map<Suspect, Int> {
  var counts = Map<Suspect, Int>()
  for blame in assign_blame(herd, conflicts, limits) {
    for suspect in blame.suspects { counts[suspect] = blame.suspects.size - 1 }
  }

  counts
}

test "the verdicts don't depend on the order of the rows" (seed: u64) {
  model = draw_either(seed)
  var verdicts = List<Map<Text, Bool>>()
  for is_reversed in [false, true] {
    herd = model.as_herd(seed, is_reversed)
    review = Review(herd, model.limits)

    // Of loops that overlap, the rows' order does decide which are listed.
    if review.conflicts.any(conflict => conflict.reason is :ancestry_loop(2)) { return }
    verdicts.push(
      Map.of(review.doubtful_links(), link => (link_name(herd, link), review.is_excluded(link)))
    )
  }

  expect verdicts[0] == verdicts[1]
}

test "how a number is written changes no verdict, no blame and nobody who could fit" (
  seed: u64,
  spelling: u64,
) {
  model = draw(seed)
  outcomes = [spelling, ~spelling].map(each => {
    herd = model.as_herd(seed, spelling: each)
    review = Review(herd, model.limits)
    search = Search(herd, review.set_aside(), model.limits)
    by_link = herd.links().map(link => (review.is_excluded(link), search.candidates(herd, link)))
    (review.conflicts, review.doubts, review.blames, by_link)
  })

  expect outcomes[0] == outcomes[1]
}

fn with_placeholders(edit rng: random.Rng, rows: Str, is_unknown: fn(Str) -> Bool) -> Text {
  words = ["unknown", " Unknown ", "unk", "UNK", "?", "-", "--", "NA", "na", "N/A"]
  lines = rows.lines().map(row => {
    row.split(',')
      .map(cell => if is_unknown(cell) { words[rng.below(words.size)] } else { cell })
      .join(",")
  })

  lines.join("\n")
}

// The whole herd's report, and then each animal's.
fn all_reports(herd: Herd, limits: Limits) -> Text {
  review = Review(herd, limits)
  var text = ""
  report.write_report(herd, review, true, piece => text += piece.utf8_lossy())
  for id: AnimalId, _ in herd.animals { text += report.animal_report(herd, review, id) }
  text
}

test "placeholders give the same reports as blanks" (seed: u64) {
  model = draw(seed)
  rows = model.as_rows(seed)
  var rng = random.new(seed)
  filled = Rows {
    ..rows,
    animals: with_placeholders(edit rng, rows.animals, cell => cell.is_empty()),
    movements: with_placeholders(edit rng, rows.movements, cell => cell.is_empty()),
    markers: with_placeholders(
      edit rng,
      rows.markers,
      cell => cell.to_float() is some(size) and size <= 0.0,
    ),
  }

  expect all_reports(filled.as_herd(), model.limits) == all_reports(rows.as_herd(), model.limits)
}

fn kind_of(conflict: Conflict) -> Text { "{conflict.reason}".cut('(').0 }

// Corrects an entry as generously as a user could, which is mostly to leave it blank.
fn correct(edit herd: Herd, entry: Entry) {
  match entry {
    :parent(Link { calf, role: :dam }) => herd.animals[calf].dam = :blank
    :parent(Link { calf, role: :sire }) => herd.animals[calf].sire = :blank
    :twin_marks(one, other) => for id in [one, other] { herd.animals[id].is_twin = true }
    :birth(id) => herd.animals[id].life.born = all_time
    :sex(id) => herd.animals[id].sex = if herd.animals[id].sex is :male { :female } else { :male }
    :death(id) => herd.animals[id].life.died = none
    :event(id, event) => {
      edit animal = herd.animals[id]
      match event.kind {
        :castrated => animal.life.castrated = none
        :spayed => animal.life.spayed = none
        :empty => animal.life.empty_tests.retain(test => test.day != event.day)
        :pregnant => animal.pregnant_tests.retain(test => test.day != event.day)
      }
    }
    :move(id, line, paddock) => {
      edit stays = herd.animals[id].stays
      days = stays.first_where(stay => stay.move?.line == line)?.days else panic("it's his move")
      stays.push(Stay { days, move: Move { day: days.first, paddock, line } })
    }
    :sample(id) => herd.animals[id].readings = Map()
    :reading(id, marker) => _ = herd.animals[id].readings.swap_remove(marker)
  }
}

// A calf that the evidence doesn't name may be a second cause, so those are left out.
fn is_settled_by(take herd: Herd, conflict: Conflict, entries: [Entry], limits: Limits) -> Bool {
  grounds = grounds_of(herd, conflict, limits)
  for link in herd.links() {
    if link.calf != conflict.links[0].calf and not grounds.has(:sibling(link.calf)) {
      correct(edit herd, :parent(link))
    }
  }

  for entry in entries { correct(edit herd, entry) }
  not find_conflicts(herd, limits).any(left => {
    left.links == conflict.links and kind_of(left) == kind_of(conflict)
  })
}

fn dates_of(herd: Herd, id: AnimalId) -> List<Entry> {
  animal = herd.animals[id]
  events = [animal.life.castrated, animal.life.spayed].filter_map(event => event)
    + animal.life.empty_tests
    + animal.pregnant_tests
  [Entry.birth(id), Entry.death(id)] + events.map(event => Entry.event(id, event))
}

test "correcting a suspect settles a calf's conflict, and no other date would" (seed: u64) {
  model = draw_either(seed)
  herd = model.as_herd(seed)
  dates =
    everyone.map(number => AnimalId.at(herd.animals, number)).flat_map(id => dates_of(herd, id))
  for conflict in find_conflicts(herd, model.limits) {
    if conflict.reason is :ancestry_loop(_) | :crowded_group { continue }
    suspected = suspected_entries(herd, conflict, model.limits)
    for entry in suspected.keys() + dates {
      expect suspected.has(entry) == is_settled_by(herd, conflict, [entry], model.limits)
    }
  }
}

test "a conflict stands on just the yard records that its evidence cites" (seed: u64) {
  model = draw_either(seed)
  herd = model.as_herd(seed)
  dates = everyone.flat_map(number => dates_of(herd, AnimalId.at(herd.animals, number)))
  for conflict in find_conflicts(herd, model.limits) {
    if conflict.reason is :ancestry_loop(_) | :crowded_group { continue }
    text = evidence.describe(herd, conflict, model.limits).join("")
    uncited = dates.filter(
      entry => entry is :event(_, event) and not text.contains("(events.csv line {event.line})")
    )
    expect not is_settled_by(herd, conflict, uncited, model.limits)
  }
}

test "every doubt can be put into words" (seed: u64) {
  model = draw_either(seed)
  herd = model.as_herd(seed)
  review = Review(herd, model.limits)
  for link in review.doubtful_links() {
    expect report.animal_report(herd, review, link.calf).contains("Most likely wrong: ")
  }
}

test "the report has the verdict on each doubtful parent, under its calf" (seed: u64) {
  model = draw_either(seed)
  herd = model.as_herd(seed)
  review = Review(herd, model.limits)
  var text = "", printed = List<Text>(), calf = ""
  report.write_report(herd, review, false, piece => text += piece.utf8_lossy())
  for line in text.lines() {
    if line.contains(", born ") { calf = line.cut_text(", born ").0 }
    if line.starts_with("  Dam ") or line.starts_with("  Sire ") { printed.push("{calf}{line}") }
  }

  expect printed == herd.links().filter(link => review.doubts.has(link)).map(link => {
    parent = herd.animals[herd.known_parent(link)].full_name()
    verdict = if review.is_excluded(link) { "excluded" } else { "doubtful" }
    "{herd.animals[link.calf].full_name()}  {link.role.title} {parent} is {verdict}."
  })
}

test "the drawn herds have every kind of conflict that a few known animals can" {
  var kinds = Set<Text>()
  for seed in 0..1000 {
    plain = draw_herd(u64(seed))
    for model in [plain, plain.with_events(u64(seed))] {
      for conflict in Review(model.as_herd(u64(seed)), model.limits).conflicts {
        kinds.add(kind_of(conflict))
      }
    }
  }

  expect kinds.keys().sorted() == [
    "ancestry_loop", "crowded_group", "dam_events", "dam_too_young", "elsewhere", "markers",
    "no_shared_day", "only_as_twin", "outside_breeding_life", "tested_empty", "too_close",
    "wrong_sex",
  ]
}
