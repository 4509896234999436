// Turns the text of the station's files into a Herd.
import ./days { Day, Span, far_future, long_ago }
import ./herd { Animal, AnimalId, Event, EventKind, Herd, Life, Parent, Role, Sex }
import ./markers { Allele, Genotype, MarkerId, Reading, untested }
import ./paddocks { Move, PaddockId, stays_of }
import ./sheet { BadRow, Name, Numbering, Problem, Row, Sheet, read_rows }
import ./tags { Change, Clash, Clashes, Listing }

// A file that's none isn't there.
pub data Files {
  animals: Text,
  tags: Text? = none,
  movements: Text? = none,
  markers: Text? = none,
  events: Text? = none,
}

pub data BadRecords { problems: List<Problem> }

// An animal whose tags haven't been looked up yet.
type AnimalRow { animal: Animal, tag: Name, dam: Name?, sire: Name? }
  claim is_tag_or_none(@dam) and is_tag_or_none(@sire)

spec fn is_tag_or_none(parent: Name?) -> Bool {
  not (parent is some(name) and name.means_no_parent())
}

data ChangeRow { line: Int, day: Day?, old_tag: Name, new_tag: Name }

fn ChangeRow.keys(self) -> Change {
  Change { old_tag: @old_tag.key, new_tag: @new_tag.key, day: @day }
}

pub fn read_herd(files: Files) -> Herd {
  var herd = read_identities(files), problems = List<Problem>()
  if files.movements is some(text) { problems += read_movements(edit herd, text) }
  if files.markers is some(text) { problems += read_markers(edit herd, text) }
  if files.events is some(text) { problems += read_events(edit herd, text) }
  refuse(problems)
  herd
}

fn read_identities(files: Files) -> Herd {
  var rows = List<AnimalRow>(), changes = List<ChangeRow>()
  var problems = read_rows(:animals, files.animals, row => rows.push(read_animal(row)))
  if files.tags is some(text) {
    problems += read_rows(:tags, text, row => changes.push(read_change(row)))
  }

  refuse(problems)
  owners = tags.identify(
    rows.map(row => Listing { tag: row.tag.key, born_from: row.animal.life.born.first }),
    changes.map(change => change.keys()),
  ) catch Clashes { all } {
    fail BadRecords { problems: all.map(clash => clash_problem(clash, rows, changes)) }
  }

  var herd = Herd { animals: rows.map(row => row.animal) }
  for id, own_changes in changes.group_by(change => owners[change.old_tag.key]) {
    retag(edit herd.animals[id], own_changes.sorted_by(change => change.day else long_ago))
  }

  for tag, id in owners { herd.by_tag[tag] = AnimalId.at(herd.animals, id) }
  for id, row in rows {
    herd.animals[id].dam = find_parent(herd, row.dam)
    herd.animals[id].sire = find_parent(herd, row.sire)
  }

  herd
}

fn refuse(take problems: List<Problem>) {
  if not problems.is_empty() { fail BadRecords { problems } }
}

fn clash_problem(clash: Clash, rows: [AnimalRow], changes: [ChangeRow]) -> Problem {
  match clash {
    :repeated(id, first) => {
      message = "{rows[id].tag.text} is already on line {rows[first].animal.line}"
      Problem { sheet: :animals, line: rows[id].animal.line, message }
    }
    :joins_two(at, one, other) => {
      lines = "lines {rows[one].animal.line} and {rows[other].animal.line} of animals.csv"
      message =
        "this makes one animal of {rows[one].tag.text} and {rows[other].tag.text}, on {lines}"
      Problem { sheet: :tags, line: changes[at].line, message }
    }
    :no_animal(at) => {
      message = "no animal has the tag {changes[at].old_tag.text} or {changes[at].new_tag.text}"
      Problem { sheet: :tags, line: changes[at].line, message }
    }
    :before_birth(at, id) => {
      message =
        "this is dated before the animal on line {rows[id].animal.line} of animals.csv was born"
      Problem { sheet: :tags, line: changes[at].line, message }
    }
  }
}

// Takes the animal's own changes, oldest first.
fn retag(edit animal: Animal, changes: [ChangeRow]) {
  is_dated = changes[0].day is not none
  earlier = if is_dated {
    changes.count(each => each.day != changes[changes.size - 1].day)
  } else {
    0
  }

  current = changes[tags.latest_change(changes.map(change => change.keys()), earlier)].new_tag
  animal.tag = current.text
  var seen = Set.of([current.key])
  for change in changes {
    for tag in [change.old_tag, change.new_tag] {
      if seen.add(tag.key) { animal.former_tags.push(tag.text) }
    }
  }
}

fn find_parent(herd: Herd, tag: Name?) -> Parent {
  // A placeholder is never taken for an animal. Anything else names its wearer, if it has one.
  proved require is_tag_or_none(tag)
  claim result == match tag {
    none => Parent.blank
    some(typed) if herd.by_tag.get(typed.key) is some(wearer) => Parent.known(wearer)
    some(typed) => Parent.unknown_tag(typed.text)
  }

  name = tag else return :blank
  if herd.by_tag.get(name.key) is some(id) { :known(id) } else { :unknown_tag(name.text) }
}

// A row about an unknown animal is refused, since leaving out a move could exclude a true sire.
fn find_animal(herd: Herd, row: Row) -> AnimalId {
  tag = row.required_name("tag")
  herd.by_tag.get(tag.key) else fail BadRow { message: "no animal has the tag {tag.text}" }
}

fn read_movements(edit herd: Herd, text: Str) -> List<Problem> {
  var moves = Map<AnimalId, List<Move>>(), paddocks = Numbering()
  problems = read_rows(:movements, text, row => {
    id = find_animal(herd, row)
    paddock = row.name("paddock").map(name => PaddockId(paddocks.number(name)))
    move = Move { day: row.required_day("date"), paddock, line: row.line }
    moves.get_or_insert(id, []).push(move)
  })

  for id, own_moves in moves { herd.animals[id].stays = stays_of(own_moves) }
  herd.paddocks = paddocks.names
  problems
}

fn read_markers(edit herd: Herd, text: Str) -> List<Problem> {
  var markers = Numbering(), alleles = Numbering()
  problems = read_rows(:markers, text, row => {
    id = find_animal(herd, row)
    marker = MarkerId(markers.number(row.required_name("marker")))
    first = read_allele(row, "allele1", edit alleles)
    second = read_allele(row, "allele2", edit alleles)
    add_reading(edit herd.animals[id], marker, Reading {
      genotype: Genotype { first, second },
      line: row.line,
    })
  })

  herd.markers = markers.names
  herd.alleles = alleles.names
  problems
}

fn read_allele(row: Row, column: Str, edit alleles: Numbering) -> Allele? {
  name = try row.name(column)

  // Laboratories write a placeholder or a point for a copy that they couldn't read.
  if name.key == "." { return none }
  if not is_number(name.key) { return Allele(alleles.number(name)) }

  // They also write zero, or a negative number.
  if name.key.starts_with("-") { return none }
  key = shortest_spelling(name.key)
  if key == "0" { none } else { Allele(alleles.number(Name { ..name, key })) }
}

fn is_number(text: Str) -> Bool {
  (whole, fraction) = text.trim_prefix("-").cut('.')
  is_digits(whole) and is_digits(fraction else "0")
}

fn is_digits(text: Str) -> Bool {
  not text.is_empty() and text.bytes.all(byte => byte.is_digit())
}

// Takes a number with no sign. It stays as text, since it may be too long for any other type.
fn shortest_spelling(number: Str) -> Text {
  short = number.without_trailing_zeros()
  digits = short.trim_start_chars("0")
  if digits.is_empty() or digits.starts_with(".") { "0{digits}" } else { digits }
}

// Of two tests of one marker, this keeps the one that read more.
fn add_reading(edit animal: Animal, marker: MarkerId, reading: Reading) {
  if reading.genotype == untested { return }
  if animal.readings.get(marker) is some(earlier) {
    if earlier.genotype.includes(reading.genotype) { return }
    if not reading.genotype.includes(earlier.genotype) {
      fail BadRow {
        message: "{animal.tag} has a different result for this marker on line {earlier.line}",
      }
    }
  }

  animal.readings[marker] = reading
}

fn read_events(edit herd: Herd, text: Str) -> List<Problem> {
  var tests = Map<(AnimalId, Day), Event>(), count = 0
  problems = read_rows(:events, text, row => {
    id = find_animal(herd, row)
    edit animal = herd.animals[id]
    event = read_event(row, animal)
    match event.kind {
      :castrated => animal.life.castrated = first_of(animal.life.castrated, event, animal.tag)
      :spayed => animal.life.spayed = first_of(animal.life.spayed, event, animal.tag)
      :empty | :pregnant =>
        tests[(id, event.day)] = first_of(tests.get((id, event.day)), event, animal.tag)
    }

    count += 1
  })

  for (id, _), test in tests {
    edit cow = herd.animals[id]
    if test.kind is :empty {
      cow.life.empty_tests.push(test)
    } else {
      cow.pregnant_tests.push(test)
    }
  }

  herd.event_count = count
  problems
}

fn read_event(row: Row, animal: Animal) -> Event {
  day = row.required_day("date")
  name = row.required_name("event")
  kind = EventKind.from_name(name.key) else fail BadRow {
    message: "event is \"{name.text}\", and not castrated, spayed, empty or pregnant",
  }

  if kind.sex != animal.sex {
    fail BadRow { message: "{animal.tag} is {animal.sex}, and can't be {kind}" }
  }

  if day < animal.life.born.first {
    fail BadRow { message: "this is dated before {animal.tag} was born" }
  }

  Event { kind, day, line: row.line }
}

// Two rows about one castration, spaying or test have to agree, and the first is the one to cite.
fn first_of(earlier: Event?, event: Event, tag: Str) -> Event {
  first = earlier else return event
  if first.day != event.day {
    fail BadRow { message: "{tag} {first.kind.verb} on a different date on line {first.line}" }
  }

  if first.kind != event.kind {
    fail BadRow { message: "{tag} {first.kind.verb} on the same date on line {first.line}" }
  }

  first
}

fn read_change(row: Row) -> ChangeRow {
  ChangeRow {
    line: row.line,
    day: row.day("date"),
    old_tag: row.required_name("old_tag"),
    new_tag: row.required_name("new_tag"),
  }
}

fn read_animal(row: Row) -> AnimalRow {
  require row.sheet is :animals

  // A placeholder for a parent is taken as blank, and any other tag is kept.
  claim if succeeds {
    result.dam == row.parent_tag("dam") and result.sire == row.parent_tag("sire")
  }

  tag = row.required_name("tag")
  animal = Animal {
    tag: tag.text,
    line: row.line,
    sex: read_sex(row),
    life: read_life(row),
    is_twin: read_is_twin(row),
  }

  AnimalRow { animal, tag, dam: row.name("dam"), sire: row.name("sire") }
}

fn read_sex(row: Row) -> Sex {
  sex = row.required_name("sex")
  match sex.key {
    "f" | "female" | "cow" | "heifer" => :female
    "m" | "male" | "bull" | "steer" => :male
    else => fail BadRow { message: "sex is \"{sex.text}\", and not F or M" }
  }
}

fn read_life(row: Row) -> Life {
  born = Span {
    first: row.day("born_from") else long_ago,
    last: row.day("born_to") else far_future,
  }

  if born.is_empty() { fail BadRow { message: "born_to is before born_from" } }
  died = row.day("died")
  if died is some(day) and day < born.first { fail BadRow { message: "died is before born_from" } }
  Life { born, died }
}

fn read_is_twin(row: Row) -> Bool {
  twin = row.name("twin") else return false
  match twin.key {
    "y" | "yes" => true
    "n" | "no" => false
    else => fail BadRow { message: "twin is \"{twin.text}\", and not yes or no" }
  }
}
