// Lays out what the user reads.
import io
import parallel
import ./candidates { Candidate, Search }
import ./conflicts { Conflict }
import ./evidence
import ./herd { AnimalId, Herd, Link, Role }
import ./review { Review }

// How many of the animals that could fit are named, unless all are asked for.
const short_list_size = 10

// The searches for this many calves are made side by side, and then printed.
const batch_size = 256

pub fn write_report(herd: Herd, review: Review, list_all: Bool, add: fn([u8]) fails io.Error) {
  add(overview(herd))
  links = review.doubtful_links()
  if links.is_empty() {
    add("No recorded parent conflicts with these records.\n")
    return
  }

  add("Found {links.size.with_noun("doubtful parent")}.\n")
  add(blame_section(herd, review, _ => true))
  add(loops_section(herd, review, _ => true))

  search = Search(herd, review.set_aside(), review.limits)
  calves = Set.of(links.map(link => link.calf)).keys()
  for batch in calves.chunks(batch_size) {
    for section in parallel.map(batch, calf => calf_section(herd, review, search, calf, list_all)) {
      add(section)
    }
  }
}

// Shows both of one animal's parents and all that could fit, even if neither is in doubt.
pub fn animal_report(herd: Herd, review: Review, calf: AnimalId) -> Text {
  search = Search(herd, review.set_aside(), review.limits)
  own = review.conflicts_about(calf)
  var text = overview(herd)
  text += blame_section(herd, review, at => own.has(at))
  text += loops_section(herd, review, at => own.has(at))
  text += "\n{heading(herd, calf)}"
  for role in Role.all {
    link = Link { calf, role }
    text += if review.doubts.has(link) {
      parent_section(herd, review, link)
    } else {
      undoubted_line(herd, link)
    }

    text += candidates_section(herd, search, link, list_all: true)
  }

  text
}

fn undoubted_line(herd: Herd, link: Link) -> Text {
  parent = herd.parent(link) else return "  {link.role.title} is not recorded.\n"
  "  {link.role.title} {herd.animals[parent].full_name()} is not in doubt.\n"
}

// This also shows when a file was left out, or its name was mistyped.
fn overview(herd: Herd) -> Text {
  retagged = herd.animals.count(animal => not animal.former_tags.is_empty())
  tracked = herd.animals.count(animal => animal.stays.any(stay => stay.move is not none))
  tested = herd.animals.count(animal => not animal.readings.is_empty())
  events = herd.event_count.map(count => "Read {count.with_noun("yard record")}.\n") else ""
  "Read {herd.animals.size.with_noun("animal")}: {retagged.with_commas()} with a replaced tag, "
    + "{tracked.with_commas()} with movements and {tested.with_commas()} with marker results.\n"
    + events
}

// Has the entries that explain any of the conflicts whose positions pass `is_shown`.
fn blame_section(herd: Herd, review: Review, is_shown: fn(Int) -> Bool) -> Text {
  var text = ""
  for rank, blame in review.blames {
    if not blame.explains.any(is_shown) { continue }
    entries = blame.entries().map(entry => evidence.describe_entry(herd, entry))
    text += "  {rank + 1}. {entries[0]}: explains {blame.count.with_noun("conflict")}\n"
    for tied in entries[1..] { text += "     or, just as likely, {tied}\n" }
  }

  titled("Entries most likely to be wrong", text)
}

// A loop is written out once, since each of its links would otherwise repeat all the others.
fn loops_section(herd: Herd, review: Review, is_shown: fn(Int) -> Bool) -> Text {
  var text = ""
  for at, conflict in review.conflicts {
    if conflict.reason is :ancestry_loop(number) and is_shown(at) {
      text += "  {number}. {evidence.describe_loop(herd, conflict.links)}\n"
    }
  }

  titled("Ancestry loops", text)
}

fn titled(title: Str, lines: Str) -> Text {
  if lines.is_empty() { "" } else { "\n{title}\n{lines}" }
}

fn calf_section(
  herd: Herd,
  review: Review,
  search: Search,
  calf: AnimalId,
  list_all: Bool,
) -> Text {
  var text = "\n{heading(herd, calf)}"
  for role in Role.all {
    link = Link { calf, role }
    if review.doubts.has(link) {
      text += parent_section(herd, review, link) + candidates_section(herd, search, link, list_all)
    }
  }

  text
}

fn heading(herd: Herd, id: AnimalId) -> Text {
  animal = herd.animals[id]
  "{animal.full_name()}, born {animal.life.born.words()} (animals.csv line {animal.line})\n"
}

fn verdict_line(herd: Herd, review: Review, link: Link) -> Text {
  claim result.ends_with(
    if review.is_excluded(link) { " is excluded.\n" } else { " is doubtful.\n" }
  )

  verdict = if review.is_excluded(link) { "excluded" } else { "doubtful" }
  "  {link.role.title} {evidence.recorded_name(herd, link)} is {verdict}.\n"
}

fn parent_section(herd: Herd, review: Review, link: Link) -> Text {
  var text = verdict_line(herd, review, link)
  for at in review.doubts[link] {
    conflict = review.conflicts[at]
    lines = evidence.describe(herd, conflict, review.limits)
    text += "    - {subject(herd, conflict, link)}{lines.join("\n        ")}\n"
  }

  for rank in Set.of(review.doubts[link].map(at => review.blame_for[at])) {
    text += "    Most likely wrong: {blame_in_brief(herd, review, rank, link)}.\n"
  }

  text
}

// Names the calf that a conflict is about, if it isn't the one in the heading.
fn subject(herd: Herd, conflict: Conflict, link: Link) -> Text {
  calf = conflict.links[0].calf
  if calf == link.calf or conflict.reason is :ancestry_loop(_) | :crowded_group { return "" }
  "For her calf {herd.animals[calf].tag}: "
}

fn blame_in_brief(herd: Herd, review: Review, rank: Int, link: Link) -> Text {
  blame = review.blames[rank]
  if blame.is_tie() { return "one of those at no. {rank + 1} above" }
  entry = blame.suspects[0].entry
  if entry == :parent(link) { "this entry" } else { evidence.describe_entry(herd, entry) }
}

fn candidates_section(herd: Herd, search: Search, link: Link, list_all: Bool) -> Text {
  found = search.candidates(herd, link)
  mate = search.mate(herd, link).map(id => herd.animals[id].tag)
  condition = if mate is some(tag) { ", with {tag} as the other parent" } else { "" }
  if found.is_empty() { return "    No other animal could fit{condition}.\n" }

  var text = "    {found.size.with_noun("other animal")} could still fit{condition}:\n"
  named = if list_all { found.size } else { min(found.size, short_list_size) }
  for candidate in found[..named] { text += "      {candidate_line(herd, candidate)}\n" }
  if named < found.size {
    text += "      and {(found.size - named).with_commas()} more, which --all lists\n"
  }

  text
}

fn candidate_line(herd: Herd, candidate: Candidate) -> Text {
  var notes = List<Text>()
  if candidate.backing > 0 {
    notes.push(candidate.backing.with_noun("marker agrees", "markers agree"))
  }

  if candidate.tested_pregnant { notes.push("tested pregnant") }
  if candidate.shared_paddock { notes.push("in the same paddock") }
  if candidate.is_only_as_twin { notes.push("only if the calf is a twin") }
  name = herd.animals[candidate.id].full_name()
  if notes.is_empty() { name } else { "{name}: {notes.join(", ")}" }
}
