// Puts a conflict into words, with the records that it rests on.
import ./breeding { Limits, calving_days, conception_window, mating_days, siring_window }
import ./calvings { as_siblings }
import ./conflicts { Conflict }
import ./days { day_text }
import ./entries { Entry }
import ./grounds { Ground, grounds_of }
import ./herd { Animal, AnimalId, Herd, Link, Role }
import ./markers { Allele, MarkerId }
import ./paddocks { Stay }

// Returns a sentence that says what's wrong, and then a line for each detail.
pub fn describe(herd: Herd, conflict: Conflict, limits: Limits) -> List<Text> {
  details = grounds_of(herd, conflict, limits).map(ground => describe_ground(herd, ground))
  [summary(herd, conflict, limits)] + details
}

pub fn describe_loop(herd: Herd, links: [Link]) -> Text {
  steps = links.map(link => "{link.role} is {herd.animals[herd.known_parent(link)].tag}")
  "{herd.animals[links[0].calf].tag}'s {steps.join(", whose ")}."
}

fn parent(herd: Herd, calf: AnimalId, role: Role) -> read Animal {
  herd.animals[herd.known_parent(Link { calf, role })]
}

fn summary(herd: Herd, conflict: Conflict, limits: Limits) -> Text {
  Link { calf, role } = conflict.links[0]
  born = herd.animals[calf].life.born
  match conflict.reason {
    :unknown_tag => "No animal has this tag, or ever had it."
    :wrong_sex => {
      animal = parent(herd, calf, role)
      "{animal.tag} is {animal.sex} (animals.csv line {animal.line})."
    }
    :ancestry_loop(number) => "This makes the calf its own ancestor: see loop {number}."
    :outside_breeding_life if role is :dam =>
      "No day in the birth range falls in the dam's breeding life."
    :outside_breeding_life => {
      conceived = conception_window(born, limits).words()
      "The calf was conceived {conceived}, outside the sire's breeding life."
    }
    :tested_empty => "No day in the birth range fits her pregnancy tests."
    :too_close(_) if conflict.is_milder_without_tests(herd, limits) =>
      "No day that fits her pregnancy tests is {limits.calving_gap} days clear of her other calves."
    :too_close(_) =>
      "No day in the birth range is {limits.calving_gap} days clear of her other calves."
    :only_as_twin(_) if conflict.is_milder_without_tests(herd, limits) =>
      "Her pregnancy tests leave the calf too close to another of hers, unless they're twins."
    :only_as_twin(_) => "The calf is too close to another of hers, unless they're twins."
    :too_close_to_many(count) =>
      "The calf is too close to {count.with_commas()} other calves of hers."
    :crowded_group => {
      count = conflict.links.size.with_commas()
      "These {count} calves of hers can't all be {limits.calving_gap} days apart."
    }
    :markers(failed) => {
      count = failed.size.with_noun("marker")
      if conflict.links.size == 1 {
        "At {count}, the calf has no copy that could have come from this parent."
      } else {
        "Either parent could fit, but at {count} the calf can't have one copy from each."
      }
    }
    :elsewhere => {
      dam = parent(herd, calf, :dam)
      sire = parent(herd, calf, :sire)
      window = siring_window(born, sire.life, limits).words()
      "{sire.tag} was never with the dam, {dam.tag}, while he could have sired the calf: {window}."
    }
    :no_shared_day(others) => {
      dam = parent(herd, calf, :dam)
      siblings = as_siblings(herd, calf, others)
      calved = calving_days(born, dam.life, siblings, :any_sibling, limits).words()
      sired = mating_days(born, dam, parent(herd, calf, :sire), limits).words()
      "The dam could only have calved {calved}, but a calf by this sire was born {sired}."
    }
    :dam_too_young(_) =>
      "The dam could only have had this calf by this sire if she conceived too young."
    :dam_events(_) => "The dam's yard records leave no day on which she could have conceived this calf by this sire."
  }
}

fn describe_ground(herd: Herd, ground: Ground) -> Text {
  match ground {
    :too_young(id, milestone, until) =>
      "{birth(herd.animals[id])}, and was too young to {milestone} before {day_text(until)}."
    :event(id, event) => "{herd.animals[id].tag} {event.kind.verb} on {day_text(event.day)} (events.csv line {event.line})."
    :dead(id, day) => {
      animal = herd.animals[id]
      "{animal.tag} died on {day_text(day)} (animals.csv line {animal.line})."
    }
    :sibling(id) => "{birth(herd.animals[id])}."
    :stay(id, stay) => "{herd.animals[id].tag} {whereabouts(herd, stay)}."
    :marker(marker, animals) => {
      results = animals.map(id => result_of(herd, herd.animals[id], marker))
      "{herd.markers[Int(marker)]}: {results.join(", ")}."
    }
  }
}

fn birth(animal: Animal) -> Text {
  "{animal.tag} was born {animal.life.born.words()} (animals.csv line {animal.line})"
}

fn whereabouts(herd: Herd, stay: Stay) -> Text {
  if stay.move is some(move) and move.paddock is some(paddock) {
    "was in {herd.paddocks[Int(paddock)]} {stay.days.words()} (movements.csv line {move.line})"
  } else {
    "could have been anywhere {stay.days.words()}"
  }
}

// Where a marker disagrees, every animal in the conflict has a result for it.
fn result_of(herd: Herd, animal: Animal, marker: MarkerId) -> Text {
  reading = animal.readings[marker]
  copies =
    "{allele_name(herd, reading.genotype.first)}/{allele_name(herd, reading.genotype.second)}"
  "{animal.tag} has {copies} (markers.csv line {reading.line})"
}

fn allele_name(herd: Herd, allele: Allele?) -> Str {
  if allele is some(id) { herd.alleles[Int(id)] } else { "?" }
}

pub fn recorded_name(herd: Herd, link: Link) -> Text {
  match herd.recorded(link) {
    :blank => "not recorded"
    :unknown_tag(tag) => tag
    :known(id) => herd.animals[id].full_name()
  }
}

// Names an entry, and says where to find it.
pub fn describe_entry(herd: Herd, entry: Entry) -> Text {
  match entry {
    :parent(link) => {
      calf = herd.animals[link.calf]
      "the {link.role} of {calf.tag}, recorded as {recorded_name(herd, link)} (animals.csv line {calf.line})"
    }
    :twin_marks(one, other) => {
      (first, second) = (herd.animals[one], herd.animals[other])
      "the twin column of {first.tag} and {second.tag} (animals.csv lines {first.line} and {second.line})"
    }
    :birth(id) => cell_of(herd.animals[id], "birth range")
    :sex(id) => cell_of(herd.animals[id], "sex")
    :death(id) => cell_of(herd.animals[id], "date of death")
    :event(id, event) =>
      "the {event.kind.noun} of {herd.animals[id].tag} (events.csv line {event.line})"
    :move(id, line, instead) => {
      paddock = herd.paddocks[Int(instead)]
      "a move of {herd.animals[id].tag}, which may have gone to {paddock} then or later (movements.csv line {line})"
    }
    :sample(id) => "the marker sample of {herd.animals[id].tag} (markers.csv)"
    :reading(id, marker) => {
      animal = herd.animals[id]
      "the {herd.markers[Int(marker)]} result of {animal.tag} (markers.csv line {animal.readings[marker].line})"
    }
  }
}

fn cell_of(animal: Animal, what: Str) -> Text {
  "the {what} of {animal.tag} (animals.csv line {animal.line})"
}
