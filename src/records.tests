import ./days { day_text }

const header = "tag,sex,born_from,born_to,dam,sire\n"

fn problems(files: Files) -> List<Text> {
  _ = read_herd(files) catch e { return e.problems.map(problem => problem.text()) }
  []
}

test "a parent is found however its tag is typed, even in a later row" {
  herd = read_herd(Files { animals: "{header}c1,M,2024-01-01,2024-02-01, d1 ,B9\nD1,cow,,,,\n" })
  expect herd.animals[0].dam is :known(dam) and Int(dam) == 1
  expect herd.animals[0].sire == :unknown_tag("B9")
  expect herd.animals[1].dam == :blank
  expect herd.animals[1].life.born == Span { first: long_ago, last: far_future }
}

test "a spreadsheet's export is read" {
  animals =
    "\u{feff}Notes, Tag ,SEX,born_from,born_to,dam,sire,twin\r\n\"a, b\",A,f,,,,,Yes\r\n,,,,,,,\r\n"
  herd = read_herd(Files { animals })
  expect herd.animals.size == 1 and herd.animals[0].tag == "A" and herd.animals[0].is_twin
}

test "every bad row is reported, with its line" {
  animals = """
    tag,sex,born_from,born_to,dam,sire,died,twin
    ,F,,,,,,
    A,X,,,,,,

    B,F,2023-02-29,,,,,
    C,F,2023-02-02,2023-02-01,,,,
    D,F,2023-02-02,,,,2023-02-01,
    E,F,,,,,,perhaps
    """
  expect problems(Files { animals }) == [
    "animals.csv line 2: tag is blank",
    "animals.csv line 3: sex is \"X\", and not F or M",
    "animals.csv line 5: born_from is \"2023-02-29\", and not a date such as 2024-03-31",
    "animals.csv line 6: born_to is before born_from",
    "animals.csv line 7: died is before born_from",
    "animals.csv line 8: twin is \"perhaps\", and not yes or no",
  ]
}

test "a file of the wrong shape is refused" {
  expect problems(Files { animals: "tag,sex,born_from,born_to,dam\n" })
    == ["animals.csv line 1: there's no column called sire"]
  expect problems(Files { animals: "tag,born_from,born_to,dam,sire\nA,,,,\n" })
    == ["animals.csv line 1: there's no column called sex"]
  expect problems(Files { animals: "{header}A,F\n" })
    == ["animals.csv line 2: a row has a different number of cells than the header"]
}

test "a row of the wrong length doesn't hide the bad rows after it" {
  expect problems(Files { animals: "{header}A,F\nB,X,,,,\n" }) == [
    "animals.csv line 2: a row has a different number of cells than the header",
    "animals.csv line 3: sex is \"X\", and not F or M",
  ]
}

test "a line of spaces is skipped, as an empty one is" {
  expect problems(Files { animals: "{header}A,F,,,,\n  \n" }).is_empty()
}

test "two columns may have one name, unless it's one that is read" {
  expect problems(Files { animals: "weight,Weight,{header}200,300,A,F,,,,\n" }).is_empty()
  expect problems(Files { animals: "{each("Sire", "died,died", "twin,Twin")},{header}" })
    == ["animals.csv line 1: two columns have the same name"]
  expect problems(Files { animals: header, tags: "date,old_tag,new_tag,date\n" })
    == ["tags.csv line 1: two columns have the same name"]
}

type Line = sound | empty | spaces | short | long | bad_cell
type OtherColumn = notes | weight

test "just the bad rows are listed, whatever other rows and columns there are" (
  lines: List<Line>,
  others: List<OtherColumn>,
) {
  var animals = others.map(name => "{name},").join("") + header, bad = List<Text>()
  cells = "x,".repeat(others.size)
  for at, line in lines {
    animals += match line {
      :sound => "{cells}A{at},F,,,,\n"
      :empty => "\n"
      :spaces => " \n"
      :short => "{cells}A{at},F,,,\n"
      :long => "{cells}A{at},F,,,,,x\n"
      :bad_cell => "{cells}A{at},X,,,,\n"
    }

    if line is :short | :long | :bad_cell { bad.push("animals.csv line {at + 2}") }
  }

  expect problems(Files { animals }).map(problem => "{problem.cut(':').0}") == bad
  if bad.is_empty() {
    expect read_herd(Files { animals }).animals.size == lines.count(line => line is :sound)
  }
}

test "each word for a sex or a twin is understood" {
  for word in "F Female cow heifer M Male bull steer".words() {
    herd = read_herd(Files { animals: "{header}A,{word},,,,\n" })
    expect (herd.animals[0].sex is :female) == "F Female cow heifer".words().has(word)
  }

  for word in "Y yes N no".words() {
    herd = read_herd(Files { animals: "twin,{header}{word},A,F,,,,\n" })
    expect herd.animals[0].is_twin == (word is "Y" | "yes")
  }
}

test "two animals can't share a tag" {
  expect problems(Files { animals: "{header}a1,F,,,,\nA1,M,,,,\n" })
    == ["animals.csv line 3: A1 is already on line 2"]
}

test "a parent is the same animal under each of its tags" {
  herd = read_herd(Files {
    animals: "{header}D2,F,,,,\nC1,F,,,D1,\nC2,F,,,d3,\n",
    tags: "old_tag,new_tag,date\nD2,D3,2023-01-01\nD1,D2,2021-01-01\n",
  })

  expect herd.animals[0].full_name() == "D3 (was D1, D2)"
  expect herd.animals[1].dam is :known(dam) and Int(dam) == 0
  expect herd.animals[2].dam == herd.animals[1].dam
}

test "a tag change has to belong to just one animal" {
  animals = "{header}A,F,,,,\nB,F,,,,\n"
  expect problems(Files { animals, tags: "old_tag,new_tag\nA,C\nB,C\nX,Y\n" }) == [
    "tags.csv line 3: this makes one animal of B and A, on lines 3 and 2 of animals.csv",
    "tags.csv line 4: no animal has the tag X or Y",
  ]
}

fn current_tag(changes: Str) -> Text {
  files = Files { animals: "{header}a,F,,,,\n", tags: "old_tag,new_tag,date\n{changes}" }
  read_herd(files).animals[0].tag
}

test "a tag that was put back is the current one, even if an earlier row is repeated or missing" {
  expect current_tag("a,b,2020-01-01\na,b,2020-01-01\nb,a,2022-01-01\n") == "a"
  expect current_tag("a,b,2020-01-01\nc,a,2022-01-01\n") == "a"
}

type Tag = a | b | c

test "an animal is named by its latest dated change, whatever the others say" (
  changes: List<(Tag, Tag)>,
) {
  var rows: List<Text> = ["a,b,1969-01-01\n", "b,c,1969-01-02\n"]
  for day, (from, to) in changes { rows.push("{from},{to},{day_text(day)}\n") }
  if each(false, true) { rows.reverse() }
  expect current_tag(rows.join("")) == "{changes.last().map(((_, to)) => to) else Tag.c}"
}

test "an undated change may be the latest, or the earliest" {
  expect current_tag("b,c,\na,b,2020-01-01\n") == "c"
  expect current_tag("b,c,2020-01-01\na,b,\n") == "c"
}

type NearDay = Int where -2 <= it <= 2

// An animal, and the date of each change in turn. Any date may be blank, or out of order.
data Wearer { born_from: NearDay?, changed: List<NearDay?>, listed_under: u8 }

fn date_cell(day: Int?) -> Text { day.map(known => day_text(known)) else "" }

test "just the changes before an animal's birth range are refused, under any of its tags" (
  wearers: List<Wearer>,
) {
  var animals: Text = header, changes = "old_tag,new_tag,date\n", early = List<Text>()
  for id, wearer in wearers {
    listed = Int(wearer.listed_under) % (wearer.changed.size + 1)
    animals += "{id}-{listed},F,{date_cell(wearer.born_from)},{day_text(2)},,\n"
    for worn, date in wearer.changed {
      changes += "{id}-{worn},{id}-{worn + 1},{date_cell(date)}\n"
      if date is some(day) and wearer.born_from is some(born) and day < born {
        animal = "the animal on line {id + 2} of animals.csv"
        early.push("tags.csv line {changes.count("\n")}: this is dated before {animal} was born")
      }
    }
  }

  expect problems(Files { animals, tags: changes }) == early
}

test "a change before the birth is listed among the others that fit no animal" {
  animals = "{header}A,F,2020-01-01,,,\nB,F,2020-01-01,,,\n"
  changes = "old_tag,new_tag,date\nX,Y,2012-01-01\nA,C,2012-01-01\nA,B,2012-01-01\n"
  expect problems(Files { animals, tags: changes }) == [
    "tags.csv line 2: no animal has the tag X or Y",
    "tags.csv line 3: this is dated before the animal on line 2 of animals.csv was born",
    "tags.csv line 4: this makes one animal of A and B, on lines 2 and 3 of animals.csv",
  ]
}

test "moves under different tags are one animal's" {
  herd = read_herd(Files {
    animals: "{header}A,F,,,,\n",
    tags: "old_tag,new_tag\nA,B\n",
    movements: "tag,date,paddock\nB,1970-01-21,north\nA,1970-01-11,River\nB,1970-01-31,NORTH\n",
  })

  expect herd.paddocks == ["north", "River"]
  expect herd.animals[0].stays.map(stay => stay.days.last) == [10, 20, 30, far_future]
}

test "a move needs an animal and a date" {
  movements = "tag,date,paddock\nX,2024-01-01,North\nA,,North\n"
  expect problems(Files { animals: "{header}A,F,,,,\n", movements })
    == ["movements.csv line 2: no animal has the tag X", "movements.csv line 3: date is blank"]
}

test "a marker may be tested again, but not with a different result" {
  animals = "{header}A,F,,,,\n"
  markers = "tag,marker,allele1,allele2\nA,M,1,\nA,m,2,1\nA,M,1,2\nA,M,,\nA,M,2,\n"
  expect read_herd(Files { animals, markers }).animals[0].readings[MarkerId(0)].line == 3
  expect problems(Files { animals, markers: "{markers}A,M,1,1\n" })
    == ["markers.csv line 7: A has a different result for this marker on line 3"]
}

test "an animal whose copies weren't read is untested, however the laboratory writes that" {
  blank = each("", "0", "-", "--", "?", ".", "NA", "N/A", "unknown", "UNK")
  markers = "tag,marker,allele1,allele2\nA,M,{blank},{blank}\n"
  expect read_herd(Files { animals: "{header}A,F,,,,\n", markers }).animals[0].readings.is_empty()
}

// Reads each copy as a different animal's, and returns the names that they're then known by.
fn copies_read(typed: [Text]) -> List<Text?> {
  var animals: Text = header, markers = "tag,marker,allele1,allele2\n"
  for at, spelling in typed {
    animals += "A{at},F,,,,\n"
    markers += "A{at},M,\"{spelling}\",other\n"
  }

  herd = read_herd(Files { animals, markers })
  herd.animals.map(animal => {
    animal.readings[MarkerId(0)].genotype.first.map(allele => herd.alleles[Int(allele)])
  })
}

// The long ones differ by less than a float can tell, and don't fit in any integer type.
table Whole | digits: Str {
  zero      | "0"
  one       | "1"
  ten       | "10"
  eleven    | "11"
  huge      | "1000000000000000000000000000000000000000000"
  huger     | "1000000000000000000000000000000000000000001"
}

table Fraction | digits: Str {
  zero         | ""
  tenth        | "1"
  hundredth    | "01"
  tiny         | "0000000000000000000000000000000000000000001"
}

type Padding = Int where 0 <= it <= 3
data Value { is_negative: Bool, whole: Whole, fraction: Fraction }
data Numeral { value: Value, leading_zeros: Padding, trailing_zeros: Padding }

fn Numeral.spelling(self) -> Text {
  sign = if @value.is_negative { "-" } else { "" }
  places = "{@value.fraction.digits}{"0".repeat(@trailing_zeros)}"
  point = if places.is_empty() { "" } else { "." }
  "{sign}{"0".repeat(@leading_zeros)}{@value.whole.digits}{point}{places}"
}

test "numbers are one copy just when they're equal, and only those above zero were read" (
  numerals: List<Numeral>,
) {
  expect copies_read(numerals.map(numeral => numeral.spelling())) == numerals.map(numeral => {
    value = numeral.value
    if value.is_negative or (value.whole is :zero and value.fraction is :zero) { return none }
    numerals.first_where(first => first.value == value)?.spelling()
  })
}

test "a copy that isn't quite a number is compared as text" {
  typed: List<Text> = [
    "5",
    "0.5",
    "+5",
    "5.",
    ".5",
    ".50",
    "5e0",
    "5,0",
    "5.0.0",
    "5.0a",
    "5a",
    "05a",
    "-5a",
    "--5",
    "- 5",
    "-.5",
    "-5.",
    "+0",
    "0.",
    ".0",
    "\u{ff15}",
    "\u{2212}5",
  ]
  expect copies_read(typed) == typed.map(spelling => some(spelling))
  expect copies_read(["5A", "5a", " 05 ", "5"]) == ["5A", "5A", "05", "05"]
}

// A cow D, who was D0, and a bull S, with these rows of events.csv.
fn yard_files(events: Str) -> Files {
  Files {
    animals: "died,{header}2022-01-01,D,F,2020-01-01,2020-03-01,,\n,S,M,,,,\n",
    tags: "old_tag,new_tag\nD0,D\n",
    events: "tag,date,event\n{events}",
  }
}

test "a yard record needs an animal, a date from its born_from on, and an event for its sex" {
  events = """
    X,2021-01-01,empty
    D,,empty
    D,2019-12-31,empty
    D,2021-01-01,
    D,2021-01-01,Weaned
    D,2021-01-01,castrated
    S,2021-01-01,spayed
    S,2021-01-01,empty
    S,2021-01-01,pregnant
    D,2020-01-01,EMPTY
    D,2023-01-01, spayed
    S,1900-01-01,castrated
    """
  expect problems(yard_files(events)) == [
    "events.csv line 2: no animal has the tag X",
    "events.csv line 3: date is blank",
    "events.csv line 4: this is dated before D was born",
    "events.csv line 5: event is blank",
    "events.csv line 6: event is \"Weaned\", and not castrated, spayed, empty or pregnant",
    "events.csv line 7: D is female, and can't be castrated",
    "events.csv line 8: S is male, and can't be spayed",
    "events.csv line 9: S is male, and can't be empty",
    "events.csv line 10: S is male, and can't be pregnant",
  ]
  expect problems(Files { animals: header, events: "tag,date\n" })
    == ["events.csv line 1: there's no column called event"]
}

test "a yard record can't contradict an earlier one, under any of the animal's tags" {
  events = """
    S,2021-01-01,castrated
    D,2021-01-01,spayed
    D,2021-01-01,pregnant
    D,2021-01-02,empty
    S,2020-12-31,castrated
    d0,2021-01-02,spayed
    D0,2021-01-01,empty
    D,2021-01-01,pregnant
    """
  expect problems(yard_files(events)) == [
    "events.csv line 6: S was castrated on a different date on line 2",
    "events.csv line 7: D was spayed on a different date on line 3",
    "events.csv line 8: D tested pregnant on the same date on line 4",
  ]
}

test "of a yard record and its repeat, the first is kept" {
  events =
    "S,2021-01-01,castrated\nD,2021-01-01,spayed\nD,2021-01-01,empty\nD,2021-01-02,pregnant\n"
  [cow, bull] = read_herd(yard_files(events.repeat(2))).animals else panic("there are two")
  expect bull.life.castrated?.line == 2 and cow.life.spayed?.line == 3
  expect cow.life.empty_tests.map(test => test.line) == [4]
  expect cow.pregnant_tests.map(test => test.line) == [5]
}

fn each_placeholder() -> Text { each("unknown", "unk", "?", "-", "--", "NA", "N/A") }

fn each_spelling(word: Str) -> Text {
  each(word.lower_ascii(), word.upper_ascii(), " {word}\t", "\"\u{a0}{word} \"")
}

// Has this cell wherever something may be unknown.
fn files_with_unknowns(cell: Str) -> Files {
  Files {
    animals: "died,twin,{header}{cell},{cell},A,F,{cell},{cell},{cell},{cell}\n",
    tags: "old_tag,new_tag,date\nA,B,{cell}\n",
    movements: "tag,date,paddock\nA,2020-01-01,North\nA,2021-01-01,{cell}\n",
    markers: "tag,marker,allele1,allele2\nA,M,{cell},1\nA,N,1,{cell}\n",
  }
}

test "a placeholder is read as a blank, in any case and with spaces around it" {
  expect read_herd(files_with_unknowns(each_spelling(each_placeholder())))
    == read_herd(files_with_unknowns(""))
}

test "a placeholder is refused where something has to be known, and is shown as typed" {
  word = each_placeholder()
  expect problems(Files { animals: "{header}A,{word},,,,\n" })
    == ["animals.csv line 2: sex is \"{word}\", and not F or M"]

  files = Files {
    animals: "{header}A,F,,,,\n",
    movements: "tag,date,paddock\nA,{word},North\n",
    events: "tag,date,event\nA,{word},empty\nA,2021-01-01,{word}\n",
  }

  expect problems(files) == [
    "movements.csv line 2: date is \"{word}\", and not a date such as 2024-03-31",
    "events.csv line 2: date is \"{word}\", and not a date such as 2024-03-31",
    "events.csv line 3: event is \"{word}\", and not castrated, spayed, empty or pregnant",
  ]
}

test "a marker may be spelled like a placeholder" {
  word = each_placeholder()
  herd = read_herd(Files {
    animals: "{header}A,F,,,,\n",
    markers: "tag,marker,allele1,allele2\nA,{word},1,2\n",
  })

  expect herd.markers == [word]
}

test "what's nearly a placeholder names a paddock, and is refused as a date or a twin" {
  word = each("Unknown Creek", "B17?", "??", "---", "N / A", "none", ".", "0")
  movements = "tag,date,paddock\nA,2020-01-01,{word}\n"
  expect read_herd(Files { animals: "{header}A,F,,,,\n", movements }).paddocks == [word]
  expect problems(Files { animals: "died,twin,{header}{word},,A,F,,,,\n,{word},B,F,,,,\n" }) == [
    "animals.csv line 2: died is \"{word}\", and not a date such as 2024-03-31",
    "animals.csv line 3: twin is \"{word}\", and not yes or no",
  ]
}

fn parents_read(cell: Str) -> [Parent; 2] {
  animal = read_herd(Files { animals: "{header}A,F,,,{cell},{cell}\n" }).animals[0]
  [animal.dam, animal.sire]
}

test "a parent of 0 is blank, and one that's nearly a placeholder is an unknown tag" {
  expect parents_read(each_spelling("0")) == [:blank, :blank]
  for word in ["00", "0.0", "-0", ".", "??", "B17?", "unknown bull"] {
    expect parents_read(word) == [:unknown_tag(word), :unknown_tag(word)]
  }
}

// The files give an animal this tag in one of the three columns that can, and name it as a dam.
fn each_wearing(tag: Str) -> (Files, Text) {
  (listed, changes, place) = each(
    (tag, "", "animals.csv line 3: tag"),
    ("B", "{tag},B", "tags.csv line 2: old_tag"),
    ("B", "B,{tag}", "tags.csv line 2: new_tag"),
  )
  files = Files {
    animals: "{header}K,F,,,{tag},\n{listed},F,,,,\n",
    tags: "old_tag,new_tag\n{changes}",
  }

  (files, place)
}

test "no animal can wear a placeholder or 0, however it's spelled" {
  word = if each(false, true) { "0" } else { each_placeholder() }
  (files, place) = each_wearing(each_spelling(word))
  expect problems(files) is [problem]
    and problem.starts_with(place)
    and problem.ends_with("the tag needs a name of its own")
}

test "what's nearly a placeholder is a tag, and names its wearer" {
  (files, _) = each_wearing(each("00", "0.0", "B17?", "??", "---", ".", "Unknown 2"))
  expect read_herd(files).animals[0].dam is :known(dam) and Int(dam) == 1
}

test "a row that would be empty without its placeholders is skipped" {
  cell = each_spelling(each_placeholder())
  files = Files {
    animals: "died,twin,{header}{cell},{cell},,,{cell},{cell},0,{cell}\n",
    tags: "old_tag,new_tag,date\n,,{cell}\n",
    movements: "tag,date,paddock\n,,{cell}\n",
    markers: "tag,marker,allele1,allele2\n,,{cell},{cell}\n",
  }

  expect read_herd(files) == read_herd(Files { animals: header })
}

test "a row with no tag is refused if it has anything else" {
  row = each(",?,,,,,", ",,0,,,,", ",,,,?,S,", ",,,,?,?,?")
  expect problems(Files { animals: "{header.trim()},notes\n{row}\n" })
    == ["animals.csv line 2: tag is blank"]
  expect problems(Files { animals: "{header},,,,,,?\n" })
    == ["animals.csv line 2: a row has a different number of cells than the header"]
}
