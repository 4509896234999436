// Puts a conflict into words, with the records that it rests on.
import ./conflicts { Conflict }
import ./herd { Herd, Link }

// Returns a sentence that says what's wrong, and then a line for each detail.
pub fn describe(herd: Herd, conflict: Conflict) -> List<Text> {
  link = conflict.links[0]
  match conflict.reason {
    :unknown_tag => ["No animal has this tag, or ever had it."]
    :wrong_sex => {
      parent = herd.animals[herd.known_parent(link)]
      ["{parent.tag} is {parent.sex} (animals.csv line {parent.line})."]
    }
    :ancestry_loop(number) => ["This makes the calf its own ancestor: see loop {number}."]
  }
}

pub fn describe_loop(herd: Herd, links: [Link]) -> Text {
  steps = links.map(link => "{link.role} is {herd.animals[herd.known_parent(link)].tag}")
  "{herd.animals[links[0].calf].tag}'s {steps.join(", whose ")}."
}
