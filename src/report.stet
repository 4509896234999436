// Lays out what the user reads.
import io
import ./blame { Blame }
import ./conflicts { Conflict }
import ./evidence
import ./herd { AnimalId, Herd, Link }
import ./review { Review }

pub fn write_report(herd: Herd, review: Review, add: fn([u8]) fails io.Error) {
  add("Read {herd.animals.size.with_noun("animal")}.\n")
  links = review.doubtful_links()
  if links.is_empty() {
    add("No recorded parent conflicts with these records.\n")
    return
  }

  add("Found {links.size.with_noun("doubtful parent")}.\n")
  add(blame_section(herd, review))
  add(loops_section(herd, review))
  for own_links in links.chunks_by(link => link.calf) {
    add("\n{heading(herd, own_links[0].calf)}")
    for link in own_links { add(parent_section(herd, review, link)) }
  }
}

fn blame_section(herd: Herd, review: Review) -> Text {
  var text = "\nEntries most likely to be wrong\n"
  for rank, blame in review.blames {
    explained = blame.explains.size.with_noun("conflict")
    text += "  {rank + 1}. {evidence.describe_entry(herd, blame.entry)}: explains {explained}\n"
    for tie in blame.ties {
      text += "     or, just as likely, {evidence.describe_entry(herd, tie)}\n"
    }
  }

  text
}

// A loop is written out once, since each of its links would otherwise repeat all the others.
fn loops_section(herd: Herd, review: Review) -> Text {
  lines = review.conflicts.filter_map(conflict => {
    :ancestry_loop(number) = conflict.reason else return none
    "  {number}. {evidence.describe_loop(herd, conflict.links)}\n"
  })

  if lines.is_empty() { "" } else { "\nAncestry loops\n{lines.join("")}" }
}

fn heading(herd: Herd, id: AnimalId) -> Text {
  animal = herd.animals[id]
  "{animal.full_name()}, born {animal.life.born.words()} (animals.csv line {animal.line})\n"
}

fn parent_section(herd: Herd, review: Review, link: Link) -> Text {
  verdict = if review.is_excluded(link) { "excluded" } else { "doubtful" }
  var text = "  {link.role.title} {evidence.recorded_name(herd, link)} is {verdict}.\n"
  for at in review.doubts[link] {
    conflict = review.conflicts[at]
    lines = evidence.describe(herd, conflict, review.limits)
    text += "    - {subject(herd, conflict, link)}{lines.join("\n        ")}\n"
  }

  for rank in Set.of(review.doubts[link].map(at => review.blame_for[at])) {
    text += "    Most likely wrong: {blame_in_brief(herd, review.blames[rank], link)}.\n"
  }

  text
}

// Names the calf that a conflict is about, if it isn't the one in the heading.
fn subject(herd: Herd, conflict: Conflict, link: Link) -> Text {
  calf = conflict.links[0].calf
  if calf == link.calf or conflict.reason is :ancestry_loop(_) { return "" }
  "For her calf {herd.animals[calf].tag}: "
}

fn blame_in_brief(herd: Herd, blame: Blame, link: Link) -> Text {
  name = if blame.entry == :parent(link) {
    "this entry"
  } else {
    evidence.describe_entry(herd, blame.entry)
  }

  if blame.ties.is_empty() {
    name
  } else {
    "{name}, in a tie with {blame.ties.size.with_noun("other")}"
  }
}
