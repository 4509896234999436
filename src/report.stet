// Lays out what the user reads.
import io
import ./evidence
import ./herd { AnimalId, Herd, Link }
import ./review { Review }

pub fn write_report(herd: Herd, review: Review, add: fn([u8]) fails io.Error) {
  add("Read {herd.animals.size.with_noun("animal")}.\n")
  links = review.doubtful_links()
  if links.is_empty() {
    add("No recorded parent conflicts with these records.\n")
    return
  }

  add("Found {links.size.with_noun("doubtful parent")}.\n")
  add(loops_section(herd, review))
  for own_links in links.chunks_by(link => link.calf) {
    add("\n{heading(herd, own_links[0].calf)}")
    for link in own_links { add(parent_section(herd, review, link)) }
  }
}

// A loop is written out once, since each of its links would otherwise repeat all the others.
fn loops_section(herd: Herd, review: Review) -> Text {
  lines = review.conflicts.filter_map(conflict => {
    :ancestry_loop(number) = conflict.reason else return none
    "  {number}. {evidence.describe_loop(herd, conflict.links)}\n"
  })

  if lines.is_empty() { "" } else { "\nAncestry loops\n{lines.join("")}" }
}

fn heading(herd: Herd, id: AnimalId) -> Text {
  animal = herd.animals[id]
  "{animal.full_name()}, born {animal.life.born.words()} (animals.csv line {animal.line})\n"
}

fn parent_name(herd: Herd, link: Link) -> Text {
  match herd.recorded(link) {
    :blank => "not recorded"
    :unknown_tag(tag) => tag
    :known(id) => herd.animals[id].full_name()
  }
}

fn parent_section(herd: Herd, review: Review, link: Link) -> Text {
  verdict = if review.is_excluded(link) { "excluded" } else { "doubtful" }
  var text = "  {link.role.title} {parent_name(herd, link)} is {verdict}.\n"
  for at in review.doubts[link] {
    text += "    - {evidence.describe(herd, review.conflicts[at], review.limits).join("\n        ")}\n"
  }

  text
}
