import ./helpers { herd_of, id_of }
import ./review { Review }

fn listed(herd: Herd, role: Role, calf: Str, limits: Limits = Limits {}) -> List<Text> {
  search = Search(herd, Review(herd, limits).set_aside(), limits)
  search.candidates(herd, Link { calf: id_of(herd, calf), role }).map(each => {
    herd.animals[each.id].tag + if each.is_only_as_twin { " as twin" } else { "" }
  })
}

test "bulls are listed if they fit, by markers and then by paddock" {
  animals = """
    D,F,,,,,,
    C,M,2024-01-01,2024-01-31,D,Away,,
    Away,M,,,,,,
    Untracked,M,,,,,,
    Near,M,,,,,,
    Tested,M,,,,,,
    Young,M,2023-01-01,2023-01-01,,,,
    Dead,M,,,,,2023-01-01,
    AlsoAway,M,,,,,,
    SameCopy,M,,,,,,
    Son,M,,,,C,,
    """
  movements =
    "D,2022-01-01,North\nNear,2022-01-01,North\nAway,2022-01-01,Hill\nAlsoAway,2022-01-01,Hill"
  markers = "C,M1,A,B\nD,M1,A,A\nTested,M1,B,C\nSameCopy,M1,A,C"
  expect listed(herd_of(animals, movements, markers), :sire, "C") == ["Tested", "Near", "Untracked"]
}

test "a cow with a calf of her own is left out, or listed last if they could be twins" {
  animals = """
    C,M,2024-01-01,2024-01-31,Lost,,,
    Same,F,,,,,,
    Later,F,,,,,,
    Dry,F,,,,,,
    A,M,2024-01-15,2024-02-15,Same,,,
    B,M,2024-05-01,2024-05-31,Later,,,
    """
  expect listed(herd_of(animals), :dam, "C") == ["Dry", "Same as twin"]
}

test "a cow that the calf would crowd is marked, and left out only if no twins could help" {
  animals = """
    X,M,2022-04-01,2022-08-01,Lost,,,
    Chain,F,,,,,,
    Year,F,,,,,,
    Before,F,,,,,,
    Roomy,F,,,,,,
    C1,M,2021-01-01,2021-01-01,Chain,,,
    C2,M,2021-08-01,2021-12-01,Chain,,,
    C3,M,2023-02-15,2023-02-15,Chain,,,
    Y1,M,2022-01-01,2023-04-01,Year,,,
    Y2,M,2022-01-01,2023-04-01,Year,,,
    B1,M,2021-03-01,2021-12-31,Before,,,
    B2,M,2021-03-01,2021-12-31,Before,,,
    R1,M,2021-01-01,2021-12-31,Roomy,,,
    R2,M,2021-01-01,2021-12-31,Roomy,,,
    """
  expect listed(herd_of(animals), :dam, "X") == ["Roomy", "Year as twin", "Before as twin"]
}

test "two calves that were given each other's dam each get the true one" {
  animals = "D,F,,,,,,\nE,F,,,,,,\nA,M,2024-01-01,2024-01-31,E,,,\nB,M,2024-04-01,2024-04-30,D,,,"
  herd = herd_of(animals, markers: "D,M1,A,A\nA,M1,A,A\nE,M1,B,B\nB,M1,B,B")
  expect listed(herd, :dam, "A") == ["D"] and listed(herd, :dam, "B") == ["E"]
}

test "a wrong dam doesn't hide the true sire" {
  animals = "D,F,,,,,2020-01-01,\nS,M,,,,,,\nC,F,2024-01-01,2024-01-31,D,Lost,,"
  expect listed(herd_of(animals, "D,2019-01-01,North\nS,2019-01-01,Hill"), :sire, "C") == ["S"]
}

test "of two bulls that ample markers back, the one in the dam's paddock comes first" {
  animals = "D,F,,,,,,\nC,M,2024-01-01,2024-01-31,D,Lost,,\nBrother,M,,,,,,\nNear,M,,,,,,"
  markers = List.filled_by(12, at => {
    "C,M{at},A,A\nBrother,M{at},A,A\n" + if at < 10 { "Near,M{at},A,A\n" } else { "" }
  })

  herd = herd_of(animals, "D,2022-01-01,North\nNear,2022-01-01,North", markers.join(""))
  expect listed(herd, :sire, "C") == ["Near", "Brother"]
}

test "a bull gets no credit for the days before the dam was old enough" {
  animals = "D,F,2020-01-01,2020-01-01,,,,\nC,F,2021-03-01,2021-03-31,D,,,\n"
    + "Left,M,,,,,,\nLost,M,,,,,,\nStayed,M,,,,,,"
  movements = ["D", "Left", "Lost", "Stayed"].map(tag => "{tag},2020-01-01,North\n").join("")
    + "Left,2020-06-28,Hill\nLost,2020-06-28,\nStayed,2020-06-29,Hill"
  expect listed(herd_of(animals, movements), :sire, "C") == ["Stayed", "Lost"]
}

test "the search goes by limits that are above the usual ones" {
  herd = herd_of("""
    X,M,2024-01-01,2024-12-31,,,,
    D,F,,,,,,
    S,M,,,,,2023-01-01,
    A,M,2021-01-01,2021-12-31,D,,,
    B,M,2022-01-01,2022-12-31,D,,,
    C,M,2023-01-01,2023-12-31,D,,,
    """)
  expect listed(herd, :dam, "X", Limits { calving_gap: 486 }) == ["D"]
  expect listed(herd, :dam, "X", Limits { calving_gap: 487 }) == ["D as twin"]
  expect listed(herd, :sire, "X", Limits { max_gestation: 364, breeding_age: 470 })
    == ["A", "B", "C"]
  expect listed(herd, :sire, "X", Limits { max_gestation: 365, breeding_age: 471 })
    == ["S", "A", "B"]
}

test "twins make room by a raised calving gap too" {
  herd = herd_of("""
    D,F,,,,,,
    A,M,2021-01-01,2021-01-01,D,,,
    B,M,2021-11-01,2022-03-31,D,,,
    X,M,2023-01-01,2023-03-02,,,,
    """)
  expect listed(herd, :dam, "X", Limits { calving_gap: 395 }) == ["D"]
  expect listed(herd, :dam, "X", Limits { calving_gap: 396 }).is_empty()
}

test "a bull gets no credit for the days that the yard records rule out" {
  animals = "D,F,,,,,,\nC,F,2024-01-01,2024-01-31,D,,,\nUntracked,M,,,,,,\nVisitor,M,,,,,,"
  movements = "D,2022-01-01,North\nVisitor,2023-04-16,North\nVisitor,2023-04-17,"
  (leaves_a_day, leaves_none) = each(
    ("Visitor,2023-04-16,castrated", "Visitor,2023-04-15,castrated"),
    ("D,2023-04-16,spayed", "D,2023-04-15,spayed"),
    ("D,2023-06-15,empty", "D,2023-06-16,empty"),
  )
  expect listed(herd_of(animals, movements, events: leaves_a_day), :sire, "C")
    == ["Visitor", "Untracked"]
  expect listed(herd_of(animals, movements, events: leaves_none), :sire, "C")
    == ["Untracked", "Visitor"]
}

test "a test in the birth range takes a bull's credit if his calf wouldn't yet have been born" {
  animals = "D,F,,,,,,\nC,F,2024-01-01,2024-01-31,D,,,\nUntracked,M,,,,,,\nLate,M,,,,,,"
  (arrival, first) = each(("2023-04-16", "Late"), ("2023-04-17", "Untracked"))
  herd = herd_of(animals, "D,2022-01-01,North\nLate,{arrival},North", events: "D,2024-01-01,empty")
  expect listed(herd, :sire, "C")[0] == first
}
