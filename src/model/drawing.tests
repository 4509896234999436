// Draws small random herds for the model.
import random
import ../breeding { Limits }
import ./rules { Beast, Model, days_from, everyone, herd_size, horizon, markers, unread }

// Lives are a few days long here, so that every limit is often met exactly.
fn draw_limits(edit rng: random.Rng) -> Limits {
  min_gestation = rng.between(1, 3)
  Limits {
    min_gestation,
    max_gestation: min_gestation + rng.below(5),
    calving_gap: rng.between(3, 6),
    breeding_age: rng.between(1, 3),
  }
}

fn draw_birth(edit rng: random.Rng, first: Int, width: Int) -> List<Int> {
  from = if rng.chance(0.08) { -horizon } else { first }
  days_from(from, if rng.chance(0.08) { horizon } else { first + width })
}

fn draw_beast(edit rng: random.Rng, number: Int) -> Beast {
  first = number * 2 + rng.below(8)
  width = rng.below(7)
  var parents: [Int?; 2] = [none, none]
  for role in 0..2 {
    // Mostly one of the first few of the right sex, so that calves often share a dam.
    if rng.chance(0.7) { parents[role] = role + 2 * rng.below(2) }
    if rng.chance(0.05) { parents[role] = rng.below(herd_size) }
  }

  Beast {
    tag_count: rng.between(1, 3),
    is_female: number % 2 == 0,
    born: draw_birth(edit rng, first, width),
    died: if rng.chance(0.2) { first + rng.below(15) } else { none },
    is_twin: rng.chance(0.3),
    parents: if number < 2 and rng.chance(0.9) { [none, none] } else { parents },
    moves: List.filled_by(rng.below(4), _ => (rng.below(16), rng.below(5))),
    copies: markers.map(_ => if rng.chance(0.7) {
      [rng.below(4), rng.below(4)]
    } else {
      [unread, unread]
    }),
  }
}

pub fn draw_herd(seed: u64) -> Model {
  var rng = random.new(seed)
  beasts = everyone.map(number => draw_beast(edit rng, number))
  Model { beasts, limits: draw_limits(edit rng) }
}

// One cow, and calves whose ranges are mostly wide enough for any two of them to fit.
pub fn draw_cow_and_calves(seed: u64) -> Model {
  var rng = random.new(seed)
  spread = 1 + rng.below(30)
  beasts = everyone.map(number => {
    first = if number == 0 { rng.below(5) } else { 3 + rng.below(spread) }
    width = if rng.chance(0.2) { rng.below(3) } else { 5 + rng.below(7) }
    Beast {
      tag_count: rng.between(1, 3),
      is_female: number == 0,
      born: draw_birth(edit rng, first, width),
      died: if number == 0 and rng.chance(0.3) { 10 + rng.below(25) } else { none },
      is_twin: rng.chance(0.1),
      parents: [if number > 0 and rng.chance(0.7) { 0 } else { none }, none],
      moves: [],
      copies: markers.map(_ => [unread, unread]),
    }
  })

  Model { beasts, limits: draw_limits(edit rng) }
}

fn draw_events(edit rng: random.Rng, beast: Beast) -> List<(Int, Text)> {
  from = max(beast.born[0], 0)
  var events = List<(Int, Text)>()
  if rng.chance(0.4) {
    events.push((from + rng.below(15), if beast.is_female { "spayed" } else { "castrated" }))
  }

  if beast.is_female {
    for day in Set.of(List.filled_by(rng.below(8), _ => from + rng.below(22))) {
      events.push((day, if rng.chance(0.8) { "empty" } else { "pregnant" }))
    }
  }

  if rng.chance(0.2) { events + events } else { events }
}

pub fn with_events(take model: Model, seed: u64) -> Model {
  var rng = random.new(seed +% 1)
  for edit beast in model.beasts { beast.events = draw_events(edit rng, beast) }

  // A test only costs a day of birth if it can find even the shortest pregnancy.
  longer = rng.below(4)
  model.limits.max_gestation += longer
  model.limits.min_gestation += longer
  model.limits.detection_age = rng.between(1, 3)
  model
}

// Each herd is tried without yard records, and then with some.
fn Model.with_any_events(self, seed: u64) -> Model {
  if each(false, true) { with_events(self, seed) } else { self }
}

pub fn draw(seed: u64) -> Model { draw_herd(seed).with_any_events(seed) }

pub fn draw_family(seed: u64) -> Model { draw_cow_and_calves(seed).with_any_events(seed) }

pub fn draw_either(seed: u64) -> Model {
  if each(false, true) { draw_family(seed) } else { draw(seed) }
}
