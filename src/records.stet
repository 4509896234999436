// Turns the text of the station's files into a Herd.
import ./days { Span, far_future, long_ago }
import ./herd { Animal, AnimalId, Herd, Life, Parent, Sex }
import ./sheet { BadRow, Name, Problem, Row, read_rows }

pub data Files { animals: Text }

pub data BadRecords { problems: List<Problem> }

// An animal whose tags haven't been looked up yet.
data AnimalRow { animal: Animal, tag: Name, dam: Name?, sire: Name? }

pub fn read_herd(files: Files) -> Herd {
  var rows = List<AnimalRow>()
  refuse(read_rows(:animals, files.animals, row => rows.push(read_animal(row))))

  var herd = Herd { animals: rows.map(row => row.animal) }
  var owners = Map<Text, AnimalId>(), problems = List<Problem>()
  for id: AnimalId, animal in herd.animals {
    first = owners.get_or_insert(rows[Int(id)].tag.key, id)
    if first != id {
      message = "{animal.tag} is already on line {herd.animals[first].line}"
      problems.push(Problem { sheet: :animals, line: animal.line, message })
    }
  }

  refuse(problems)
  for at, edit animal in herd.animals {
    animal.dam = find_parent(owners, rows[at].dam)
    animal.sire = find_parent(owners, rows[at].sire)
  }

  herd
}

fn refuse(take problems: List<Problem>) {
  if not problems.is_empty() { fail BadRecords { problems } }
}

fn find_parent(owners: Map<Text, AnimalId>, tag: Name?) -> Parent {
  name = tag else return :blank
  if owners.get(name.key) is some(id) { :known(id) } else { :unknown_tag(name.text) }
}

fn read_animal(row: Row) -> AnimalRow {
  tag = row.required_name("tag")
  animal = Animal {
    tag: tag.text,
    line: row.line,
    sex: read_sex(row),
    life: read_life(row),
    is_twin: read_is_twin(row),
  }

  AnimalRow { animal, tag, dam: row.name("dam"), sire: row.name("sire") }
}

fn read_sex(row: Row) -> Sex {
  sex = row.required_name("sex")
  match sex.key {
    "f" | "female" | "cow" | "heifer" => :female
    "m" | "male" | "bull" | "steer" => :male
    else => fail BadRow { message: "sex is \"{sex.text}\", and not F or M" }
  }
}

fn read_life(row: Row) -> Life {
  born = Span {
    first: row.day("born_from") else long_ago,
    last: row.day("born_to") else far_future,
  }

  if born.is_empty() { fail BadRow { message: "born_to is before born_from" } }
  died = row.day("died")
  if died is some(day) and day < born.first { fail BadRow { message: "died is before born_from" } }
  Life { born, died }
}

fn read_is_twin(row: Row) -> Bool {
  twin = row.name("twin") else return false
  match twin.key {
    "y" | "yes" => true
    "n" | "no" => false
    else => fail BadRow { message: "twin is \"{twin.text}\", and not yes or no" }
  }
}
