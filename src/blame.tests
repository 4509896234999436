import ./conflicts { find_conflicts }
import ./days { day_text }
import ./helpers { alike, herd_of, id_of, link_name }
import ./herd { EventKind, Role }

fn entry_name(herd: Herd, entry: Entry) -> Text {
  match entry {
    :parent(link) => link_name(herd, link)
    :twin_marks(_, _) => "twin marks"
    :birth(id) => "birth of {herd.animals[id].tag}"
    :sex(id) => "sex of {herd.animals[id].tag}"
    :death(id) => "death of {herd.animals[id].tag}"
    :event(id, event) => "{event.kind.noun} of {herd.animals[id].tag}"
    :move(id, _, _) => "move of {herd.animals[id].tag}"
    :sample(id) => "sample of {herd.animals[id].tag}"
    :reading(id, _) => "reading of {herd.animals[id].tag}"
  }
}

fn blamed(herd: Herd) -> List<Text> {
  assign_blame(herd, find_conflicts(herd, Limits {}), Limits {}).map(blame => {
    blame.entries().map(entry => entry_name(herd, entry)).join(" or ")
  })
}

// The suspects that could be blamed for each conflict.
pub fn blamable(herd: Herd, conflicts: [Conflict], limits: Limits) -> List<Set<Suspect>> {
  lineup = Lineup(herd, conflicts, limits)
  lineup.without(entry => lineup.confirmed.has(entry))
}

// Rows for calves C0, C1 and so on, born in January 2024 to S and to dams D0, D1 and so on.
fn calves_of_s(count: Int) -> Text {
  List.filled_by(count, at => "D{at},F,,,,,,\nC{at},F,2024-01-01,2024-01-31,D{at},S,,\n").join("")
}

test "one odd calf is a wrong guess, but many point to the bull's own record" {
  young = "S,M,2023-01-01,2023-01-31,,,,\n"
  expect blamed(herd_of(young + calves_of_s(1))) == ["sire of C0"]
  expect blamed(herd_of(young + calves_of_s(4))) == ["birth of S"]
  expect blamed(herd_of("S,M,,,,,2022-01-01,\n" + calves_of_s(4))) == ["death of S"]
  expect blamed(herd_of("S,F,,,,,,\n" + calves_of_s(4))) == ["sex of S"]
}

test "a bull's birth or death isn't blamed if he was elsewhere in any case" {
  bull = each("S,M,,,,,2023-05-01,\n", "S,M,2022-10-01,2022-10-01,,,,\n")
  var movements = "S,2022-10-01,Bull Camp\n"
  for at in 0..4 { movements += "D{at},2022-01-01,P{at}\n" }
  expect blamed(herd_of(bull + calves_of_s(4), movements))
    == ["sire of C0", "sire of C1", "sire of C2", "sire of C3"]
}

test "a castration is trusted like a death, and isn't blamed if he was dead in any case" {
  events = "S,2022-01-01,castrated"
  expect blamed(herd_of("S,M,,,,,,\n" + calves_of_s(3), events: events)).size == 3
  expect blamed(herd_of("S,M,,,,,,\n" + calves_of_s(4), events: events)) == ["castration of S"]
  expect blamed(herd_of("S,M,,,,,2022-06-01,\n" + calves_of_s(4), events: events))
    == ["sire of C0", "sire of C1", "sire of C2", "sire of C3"]
}

// Rows for undated calves that name this parent, in just one column.
fn calves_naming(parent: Str, role: Role, count: Int) -> Text {
  parents = if role is :dam { "{parent}," } else { ",{parent}" }
  List.filled_by(count, at => "{role}{at},F,,,{parents},,\n").join("")
}

test "a sex is only blamed if changing it leaves fewer doubts, and no yard record to refuse" {
  (own, other) = each((Role.dam, Role.sire), (Role.sire, Role.dam))
  kinds = EventKind.all.filter(kind => kind.sex == own.sex)
  events = each(kinds.map(kind => "X,2020-01-01,{kind}") + [""])

  // Four calves are enough to outweigh the trust in a sex. Some use the animal's old tag.
  calves = calves_naming("X", other, each(4..7)) + calves_naming("W", own, each(0..8))
  [herd, changed] = [
    herd_of("X,{own.sex},,,,,,\n{calves}", tags: "W,X", events: events),
    herd_of("X,{other.sex},,,,,,\n{calves}", tags: "W,X"),
  ]

  helps = find_conflicts(changed, Limits {}).size < find_conflicts(herd, Limits {}).size
  expect blamed(herd).has("sex of X") == (helps and events.is_empty())
}

test "a pregnant test that raises no doubt leaves the blame as it was first ranked" {
  animals = """
    X,F,,,,,,
    D,F,,,,,,
    E,F,,,,,,
    A1,M,2020-03-01,2020-03-31,D,X,,
    A2,M,2022-03-01,2022-03-31,D,X,,
    B,M,,,,X,,
    C,M,2020-03-01,2020-03-31,E,X,,
    """
  movements = "X,2000-01-01,North\nD,2000-01-01,South\nE,2000-01-01,South"
  markers = alike("X C", "x", 4) + alike("A1 A2 B", "x", 2)

  // C's dam is picked, and is then needless. If she were never a suspect, C would come before B.
  expect blamed(herd_of(animals, movements, markers, events: "X,2018-01-01,pregnant"))
    == ["sire of A1", "sire of A2", "sire of B", "sire of C"]
}

test "a loop is put down to the link that the dates are against too" {
  herd = herd_of(
    "A,F,2015-01-01,2015-02-01,C,,,\nB,F,2018-01-01,2018-02-01,A,,,\nC,F,2021-01-01,2021-02-01,B,,,"
  )
  expect blamed(herd) == ["dam of A"]
}

test "two calves of one season tie, until markers back one or both" {
  animals = "D,F,,,,,,\nA,F,2024-01-01,2024-01-31,D,,,\nB,F,2024-01-01,2024-01-31,D,,,"
  expect blamed(herd_of(animals)) == ["dam of A or dam of B"]
  expect blamed(herd_of(animals, markers: alike("D A", "x"))) == ["dam of B"]
  expect blamed(herd_of(animals, markers: alike("D A B", "x"))) == ["twin marks"]
}

test "two calves that are too close, and that markers back, are put down to a birth" {
  calves = "A,F,2020-06-01,2021-04-01,D,,,\nB,F,2021-06-01,2021-12-01,D,,,"
  herd = herd_of("D,F,2020-01-01,2020-01-01,,,,\n{calves}", markers: alike("D A B", "x"))
  expect find_conflicts(herd, Limits {}).all(conflict => conflict.reason is :too_close(_))
  expect blamed(herd) == ["birth of A or birth of B or birth of D"]
}

test "a sibling isn't blamed for days that the sire rules out anyway" {
  animals = """
    D,F,,,,,,
    S,M,,,,,,
    X,M,2023-07-01,2023-07-01,D,,,
    C,M,2024-01-01,2024-12-31,D,S,,
    Y,M,2025-09-01,2025-09-01,D,,,
    """
  movements = "D,2022-01-01,North\nS,2022-01-01,North\nS,2023-04-01,Hill"
  expect blamed(herd_of(animals, movements, alike("D S C", "x"))) == ["dam of X"]
  expect blamed(herd_of(animals, movements, alike("D S C X", "x"))) == ["birth of C or birth of X"]
}

test "the twin column isn't blamed for two calves that can't be twins" {
  animals = """
    D,F,,,,,,
    A,M,2023-01-01,2023-01-01,D,,,
    B,M,2023-07-01,2024-06-01,D,,,
    C,M,2024-06-01,2024-06-01,D,,,
    """
  expect blamed(herd_of(animals, markers: alike("D A B C", "x"))) == ["twin marks"]
}

// Rows for a cow D, and calves C0, C1 and so on that were born this many days apart.
fn calves_apart(count: Int, days: Int) -> Text {
  "D,F,,,,,,\n"
    + List
      .filled_by(count, at => { "C{at},M,{day_text(at * days)},{day_text(at * days)},D,,,\n" })
      .join("")
}

test "three calves that each clash with the other two all tie" {
  expect blamed(herd_of(calves_apart(3, 60))) == ["dam of C0 or dam of C1 or dam of C2"]
}

test "in a chain of clashes, neither end is favored" {
  expect blamed(herd_of(calves_apart(4, 200))) == ["dam of C1", "dam of C2"]
  expect blamed(herd_of(calves_apart(5, 200))) == ["dam of C1", "dam of C3"]
  expect blamed(herd_of(calves_apart(6, 200)))
    == ["dam of C1", "dam of C4", "dam of C2 or dam of C3"]
}

test "a calf that clashes with more than ten others is blamed, though markers back its dam" {
  expect blamed(herd_of(calves_apart(12, 5), markers: alike("D C0", "x"))).has("dam of C0")
}

test "the calves of a crowded group tie, until markers back some or all" {
  animals =
    "D,F,,,,,,\n" + ["A", "B", "C"].map(tag => "{tag},F,2023-01-01,2023-12-31,D,,,\n").join("")
  expect blamed(herd_of(animals)) == ["dam of A or dam of B or dam of C"]
  expect blamed(herd_of(animals, markers: alike("D A C", "x"))) == ["dam of B"]
  expect blamed(herd_of(animals, markers: alike("D A", "x") + alike("C", "y"))) == ["dam of C"]
  expect blamed(herd_of(animals, markers: alike("D A B C", "x")))
    == ["twin marks or twin marks or twin marks"]
}

test "a dam's birth that crowds her calves comes first in a tie with theirs" {
  calves = """
    A,F,2020-06-01,2021-04-01,D,,,
    B,F,2021-10-01,2022-01-01,D,,,
    C,F,2022-08-01,2022-08-01,D,,,
    """
  herd = herd_of("D,F,2020-01-01,2020-01-01,,,,\n{calves}", markers: alike("D A B C", "x"))
  expect find_conflicts(herd, Limits {}).map(conflict => conflict.reason) == [:crowded_group]
  expect blamed(herd) == ["birth of D or birth of A or birth of B or birth of C"]
}

test "when the bull was elsewhere, markers move the blame to the dam and then to a move" {
  animals = "S,M,,,,,,\n" + calves_of_s(1)
  movements = "S,2022-01-01,Hill\nD0,2022-01-01,North"
  expect blamed(herd_of(animals, movements)) == ["sire of C0"]
  expect blamed(herd_of(animals, movements, alike("S C0", "x"))) == ["dam of C0"]
  expect blamed(herd_of(animals, movements, alike("S C0 D0", "x"))) == ["birth of C0"]

  three = "S,M,,,,,,\n" + calves_of_s(3)
  more_moves = "{movements}\nD1,2022-01-01,North\nD2,2022-01-01,North"
  expect blamed(herd_of(three, more_moves, alike("S C0 D0 C1 D1 C2 D2", "x"))) == ["move of S"]
}

test "a bull's move isn't blamed while other calves bear it out" {
  var movements = "S,2022-01-01,Hill\n"
  for at in 0..6 {
    movements += "D{at},2022-01-01,{if at < 4 { "North" } else { "Hill" }}\n"
  }

  expect blamed(herd_of("S,M,,,,,,\n" + calves_of_s(6), movements))
    == ["sire of C0", "sire of C1", "sire of C2", "sire of C3"]
}

test "a bull's move isn't blamed for calves from paddocks all over the station" {
  var movements = "S,2022-01-01,Bull Camp\n"
  for at in 0..6 { movements += "D{at},2022-01-01,P{at}\n" }
  expect blamed(herd_of("S,M,,,,,,\n" + calves_of_s(6), movements)).size == 6
}

// Some calves of S, all born in one range, to dams of their own in one paddock.
data Crop { name: Text, size: Int, first: Int, last: Int, paddock: Text }

// Takes S's one recorded move to be to North.
fn herd_of_crops(crops: [Crop]) -> Herd {
  var animals = "S,M,,,,,,\n", movements = "S,1960-01-01,North\n"
  for crop in crops {
    for at in 0..crop.size {
      calf = "{crop.name}{at}"
      animals += "D{calf},F,,,,,,\n{calf},F,{day_text(crop.first)},{day_text(crop.last)},D{calf},S,,\n"
      movements += "D{calf},1960-01-01,{crop.paddock}\n"
    }
  }

  herd_of(animals, movements)
}

type CropSize = Int where 0 <= it <= 30
type CropDay = Int where 0 <= it <= 3

test "calves that bear out a move have no say about those born after them all" (
  north: List<(CropDay, CropDay)>,
  size: CropSize,
  first: CropDay,
) {
  vouching = List.filled_by(north.size, at => {
    (from, width) = north[at]
    Crop { name: "N{at}-", size: 1, first: from - width, last: from, paddock: "North" }
  })

  south = Crop { name: "K", size, first, last: 9, paddock: "South" }
  found = blamed(herd_of_crops(vouching + [south]))
  if vouching.all(crop => crop.last < first) {
    expect found == blamed(herd_of_crops([south]))
  } else {
    expect found == blamed(herd_of_crops(vouching.map(crop => Crop { ..crop, last: 9 }) + [south]))
  }
}

test "a move that's blamed in spite of the calves that bear it out is listed once, for them all" {
  herd = herd_of_crops([
    Crop { name: "N", size: 1, first: 0, last: 0, paddock: "North" },
    Crop { name: "Early", size: 8, first: 0, last: 0, paddock: "South" },
    Crop { name: "Late", size: each(0, 2, 20), first: 400, last: 400, paddock: "South" },
  ])

  expect blamed(herd) == ["move of S"]
}

test "a sample is blamed when it fits none of many calves, and not when it fits some" {
  animals = "S,M,,,,,,\n" + calves_of_s(9)
  calves = alike("C0 C1 C2 C3 C4 C5 C6 C7", "x")
  expect blamed(herd_of(animals, markers: calves + alike("S", "y"))) == ["sample of S"]
  expect blamed(herd_of(animals, markers: calves + alike("S C8", "y"))).size == 8
}

test "one failure among a hundred markers looks like a misreading, but not one among ten" {
  animals = "S,M,,,,,,\n" + calves_of_s(1)
  odd = "S,odd,x,x\nC0,odd,y,y\n"
  expect blamed(herd_of(animals, markers: odd + alike("S C0", "x"))) == ["sire of C0"]
  expect blamed(herd_of(animals, markers: odd + alike("S C0", "x", 100)))
    == ["reading of C0 or reading of S"]
}

test "an entry leaves a tie if another that's blamed explains all that it does" {
  animals = """
    D,F,,,,,,
    S,M,,,,,2020-01-01,
    A,F,2024-01-01,2024-01-01,D,S,,
    B,F,2024-03-01,2024-03-01,D,,,
    C,F,2024-05-01,2024-05-01,D,,,
    """
  expect blamed(herd_of(animals, markers: alike("S A", "x")))
    == ["birth of A", "dam of B or dam of C"]
}

// Blames made-up loops, each through the dams of these calves, who need no other records for that.
fn blamed_for_loops(loops: [Str], markers: Str = "") -> List<Text> {
  calves = "A B C D E F".words().map(tag => "{tag},F,,,X{tag},,,\nX{tag},F,,,,,,\n")
  herd = herd_of(calves.join(""), markers: markers)
  conflicts = loops.map(tags => Conflict {
    links: tags.words().map(tag => Link { calf: id_of(herd, tag), role: :dam }),
    reason: :ancestry_loop(1),
  })

  assign_blame(herd, conflicts, Limits {})
    .map(blame => { "{entry_name(herd, blame.entries()[0])}: {blame.count}" })
}

test "where either of two entries could be left out, it's the one that's trusted more" {
  // The dams of C to F are each needed, and leave just the first loop for A or B to explain.
  var loops: List<Str> = ["A B", "A C", "A C", "A D", "A D", "B E", "B E", "B F", "B F"]
  loops += ["C", "D", "E", "F"]
  if each(false, true) { loops.reverse() }
  keeps_a = ["A: 5", "C: 1", "D: 1", "E: 3", "F: 3"].map(line => "dam of {line}")
  keeps_b = ["B: 5", "C: 3", "D: 3", "E: 1", "F: 1"].map(line => "dam of {line}")
  expect blamed_for_loops(loops, alike("A XA", "x", 1)).sorted() == keeps_b
  expect blamed_for_loops(loops, alike("B XB", "x", 1)).sorted() == keeps_a

  // If they're trusted alike, the one with a part in more conflicts stays, and then the first tag.
  expect blamed_for_loops(loops + ["B E"]).has("dam of B: 6")
  expect blamed_for_loops(loops).sorted() == keeps_a
}
