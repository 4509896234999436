// Checks the evidence and the reports for random herds.
import ../conflicts { find_conflicts }
import ../days { day_text }
import ../evidence
import ../herd { AnimalId, Herd }
import ../report
import ../review { Review }
import ./blame { dates_of, is_settled_by }
import ./drawing { draw_either, draw_family }
import ./rules { Model, days_from, everyone, horizon }
import ./writing { as_herd, date_cell }

// The model as a reader of these lines would know it, with every other date left blank.
fn Model.as_shown(self, herd: Herd, lines: [Text]) -> Model {
  var shown = self
  for number, edit beast in shown.beasts {
    own = lines.filter(line => line.starts_with("{herd.animals[number].tag} "))
    birth = own.filter(line => line.contains(" was born ")).join("")
    (first, last) = (beast.born[0], beast.born[beast.born.size - 1])
    beast.born = days_from(
      if birth.contains(day_text(first)) { first } else { -horizon },
      if birth.contains(day_text(last)) { last } else { horizon },
    )
    if not own.any(line => line.contains(" died on {date_cell(beast.died)}")) { beast.died = none }
    beast.events.retain(
      ((day, event)) => own.any(line => line.contains(" {event} on {day_text(day)}"))
    )
  }

  shown
}

test "a group is crowded by just the dates that are shown, each of which costs a day" (seed: u64) {
  model = draw_family(seed)
  herd = as_herd(model, seed)
  cow = model.beasts[0]
  for conflict in find_conflicts(herd, model.limits) {
    if conflict.reason is not :crowded_group { continue }
    lines = evidence.describe(herd, conflict, model.limits)
    calves = conflict.links.map(link => Int(link.calf))
    expect model.as_shown(herd, lines).is_crowded(0, calves)

    days = calves.flat_map(calf => model.beasts[calf].born)
    var expected = calves.map(calf => "{herd.animals[calf].tag} was born")
    if days.any(day => not cow.is_of_age(day - model.limits.min_gestation, model.limits)) {
      expected.push("{herd.animals[0].tag} was born")
    }

    if cow.has_event("spayed", date => days.any(day => day - model.limits.max_gestation > date)) {
      expected.push("{herd.animals[0].tag} was spayed")
    }

    if cow.died is some(died) and days.any(day => day > died) {
      expected.push("{herd.animals[0].tag} died")
    }

    expect lines.size == 1 + expected.size
    for at, start in expected { expect lines[at + 1].starts_with(start) }
  }
}

test "a conflict stands on just the yard records that its evidence cites" (seed: u64) {
  model = draw_either(seed)
  herd = as_herd(model, seed)
  dates = everyone.flat_map(number => dates_of(herd, AnimalId.at(herd.animals, number)))
  for conflict in find_conflicts(herd, model.limits) {
    if conflict.reason is :ancestry_loop(_) | :crowded_group { continue }
    text = evidence.describe(herd, conflict, model.limits).join("")
    uncited = dates.filter(
      entry => entry is :event(_, event) and not text.contains("(events.csv line {event.line})")
    )
    expect not is_settled_by(herd, conflict, uncited, model.limits)
  }
}

test "every doubt can be put into words" (seed: u64) {
  model = draw_either(seed)
  herd = as_herd(model, seed)
  review = Review(herd, model.limits)
  for link in review.doubtful_links() {
    expect report.animal_report(herd, review, link.calf).contains("Most likely wrong: ")
  }
}

test "the report has the verdict on each doubtful parent, under its calf" (seed: u64) {
  model = draw_either(seed)
  herd = as_herd(model, seed)
  review = Review(herd, model.limits)
  var text = "", printed = List<Text>(), calf = ""
  report.write_report(herd, review, false, piece => text += piece.utf8_lossy())
  for line in text.lines() {
    if line.contains(", born ") { calf = line.cut_text(", born ").0 }
    if line.starts_with("  Dam ") or line.starts_with("  Sire ") { printed.push("{calf}{line}") }
  }

  expect printed == herd.links().filter(link => review.doubts.has(link)).map(link => {
    parent = herd.animals[herd.known_parent(link)].full_name()
    verdict = if review.is_excluded(link) { "excluded" } else { "doubtful" }
    "{herd.animals[link.calf].full_name()}  {link.role.title} {parent} is {verdict}."
  })
}
