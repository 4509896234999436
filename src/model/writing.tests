// Writes a model's herd out as records, for the checker to read.
import random
import ../days { day_text }
import ../helpers { herd_of }
import ../herd { AnimalId, Herd, Link, Role }
import ./rules { Model, horizon, unread }

// Any of the tags that the animal has worn, in either case.
fn Model.any_tag(self, edit rng: random.Rng, animal: Int?) -> Text {
  number = animal else return ""
  "{if rng.chance(0.5) { "T" } else { "t" }}{number}-{rng.below(@beasts[number].tag_count)}"
}

pub fn date_cell(day: Int?) -> Text {
  if day is some(known) and known.abs() != horizon { day_text(known) } else { "" }
}

// Any of the ways that a laboratory or a spreadsheet might write this copy.
fn any_spelling(edit rng: random.Rng, allele: Int) -> Text {
  (sign, size) = if allele == unread and rng.chance(0.5) {
    ("-", rng.below(4))
  } else {
    ("", allele)
  }

  "{sign}{size.zero_pad(rng.between(1, 3))}{["", ".0", ".00"][rng.below(3)]}"
}

// The rows of each file, without its header.
pub data Rows { animals: Text, movements: Text, markers: Text, tags: Text, events: Text }

pub fn Rows.as_herd(self) -> Herd { herd_of(@animals, @movements, @markers, @tags, @events) }

pub fn as_herd(model: Model, seed: u64, is_reversed: Bool = false, spelling: u64 = 0) -> Herd {
  as_rows(model, seed, is_reversed, spelling).as_herd()
}

pub fn as_rows(model: Model, seed: u64, is_reversed: Bool = false, spelling: u64 = 0) -> Rows {
  var rng = random.new(~seed), speller = random.new(seed ^ spelling), animals = List<Text>()
  var movements = List<Text>(), results = List<Text>(), changes = List<Text>()

  // The other files come out the same, whatever yard records there are.
  var events = List<Text>(), yard_rng = random.new(seed)
  for number, beast in model.beasts {
    cells: List<Text> = [
      model.any_tag(edit rng, number),
      if beast.is_female { "F" } else { "M" },
      date_cell(beast.born.first()),
      date_cell(beast.born.last()),
      model.any_tag(edit rng, beast.parents[0]),
      model.any_tag(edit rng, beast.parents[1]),
      date_cell(beast.died),
      if beast.is_twin { "yes" } else { "" },
    ]
    animals.push("{cells.join(",")}\n")
    for worn in 1..beast.tag_count { changes.push("T{number}-{worn - 1},T{number}-{worn}\n") }
    for (day, paddock) in beast.moves {
      name = if paddock == unread { "" } else { "P{paddock}" }
      movements.push("{model.any_tag(edit rng, number)},{day_text(day)},{name}\n")
    }

    for (day, event) in beast.events {
      events.push("{model.any_tag(edit yard_rng, number)},{day_text(day)},{event}\n")
    }

    for marker, copies in beast.copies {
      spelled = copies.map(allele => any_spelling(edit speller, allele))
      results.push("{model.any_tag(edit rng, number)},M{marker},{spelled.join(",")}\n")
    }
  }

  rng.shuffle(edit movements)
  rng.shuffle(edit results)
  rng.shuffle(edit changes)
  yard_rng.shuffle(edit events)
  if is_reversed { animals.reverse() }
  Rows {
    animals: animals.join(""),
    movements: movements.join(""),
    markers: results.join(""),
    tags: changes.join(""),
    events: events.join(""),
  }
}

pub fn link_at(herd: Herd, calf: Int, role: Int) -> Link {
  Link { calf: AnimalId.at(herd.animals, calf), role: Role.all[role] }
}
