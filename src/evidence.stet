// Puts a conflict into words, with the records that it rests on.
import ./breeding { Limits, calving_life }
import ./conflicts { Conflict }
import ./days { day_text, long_ago }
import ./herd { Animal, AnimalId, Herd, Link }

// Returns a sentence that says what's wrong, and then a line for each detail.
pub fn describe(herd: Herd, conflict: Conflict, limits: Limits) -> List<Text> {
  link = conflict.links[0]
  match conflict.reason {
    :unknown_tag => ["No animal has this tag, or ever had it."]
    :wrong_sex => {
      parent = herd.animals[herd.known_parent(link)]
      ["{parent.tag} is {parent.sex} (animals.csv line {parent.line})."]
    }
    :ancestry_loop(number) => ["This makes the calf its own ancestor: see loop {number}."]
    :wrong_age =>
      ["No day in the birth range falls in her breeding life."] + age_details(herd, link, limits)
    :too_close(siblings) => {
      ["No day in the birth range is {limits.calving_gap} days clear of her other calves."]
        + dam_details(herd, link, siblings, limits)
    }
    :only_as_twin(siblings) => {
      ["The calf is too close to another of hers, unless they're twins."]
        + dam_details(herd, link, siblings, limits)
    }
  }
}

fn birth(animal: Animal) -> Text {
  "{animal.tag} was born {animal.life.born.words()} (animals.csv line {animal.line})"
}

fn dam_details(herd: Herd, link: Link, siblings: [AnimalId], limits: Limits) -> List<Text> {
  siblings.map(sibling => "{birth(herd.animals[sibling])}.") + age_details(herd, link, limits)
}

// The parent's birth and death, where they rule out any of the calf's days.
fn age_details(herd: Herd, link: Link, limits: Limits) -> List<Text> {
  parent = herd.animals[herd.known_parent(link)]
  needed = herd.animals[link.calf].life.born
  able = calving_life(parent.life, limits)
  var lines = List<Text>()
  if parent.life.born.first != long_ago and able.first > needed.first {
    lines.push("{birth(parent)}, and was too young to calve before {day_text(able.first)}.")
  }

  if able.last < needed.last {
    lines.push("{parent.tag} died on {day_text(able.last)} (animals.csv line {parent.line}).")
  }

  lines
}

pub fn describe_loop(herd: Herd, links: [Link]) -> Text {
  steps = links.map(link => "{link.role} is {herd.animals[herd.known_parent(link)].tag}")
  "{herd.animals[links[0].calf].tag}'s {steps.join(", whose ")}."
}
