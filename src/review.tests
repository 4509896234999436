import ./helpers { herd_of, link_name }

fn verdicts(herd: Herd) -> List<Text> {
  review = Review(herd, Limits {})
  review.doubtful_links().map(link => {
    "{link_name(herd, link)} {if review.is_excluded(link) { "excluded" } else { "doubtful" }}"
  })
}

test "a bull that was elsewhere is excluded, unless the dam is the likelier mistake" {
  animals = "D,F,,,,,,\nS,M,,,,,,\nC,F,2024-01-01,2024-01-31,D,S,,"
  movements = "D,2022-01-01,North\nS,2022-01-01,Hill"
  expect verdicts(herd_of(animals, movements)) == ["sire of C excluded"]
  expect verdicts(herd_of(animals, movements, "C,M1,A,A\nS,M1,A,A\nC,M2,B,B\nS,M2,B,B"))
    == ["dam of C doubtful", "sire of C doubtful"]
}

test "a loop doesn't exclude any one link, unless it's the only one" {
  expect verdicts(herd_of("A,F,,,B,,,\nB,F,,,A,,,")) == ["dam of A doubtful", "dam of B doubtful"]
  expect verdicts(herd_of("A,F,,,A,,,")) == ["dam of A excluded"]
}

test "of two calves that are too close, only the one that's the likelier mistake loses its dam" {
  animals = "D,F,,,,,,\nA,F,2024-01-01,2024-01-31,D,,,\nB,F,2024-06-01,2024-06-30,D,,,"
  expect verdicts(herd_of(animals)) == ["dam of A doubtful", "dam of B doubtful"]
  expect verdicts(herd_of(animals, markers: "D,M1,A,A\nA,M1,A,B"))
    == ["dam of A doubtful", "dam of B excluded"]
}

test "a dam isn't excluded if unrecorded twins would explain her calves, even when she's blamed" {
  calves = List.filled_by(each(1, 11), at => "C{at},F,2024-01-01,2024-01-31,D,,,\n").join("")
  animals = "D,F,,,,,,\nA,F,2024-01-01,2024-01-31,D,,,\n{calves}"
  markers =
    each("", "D,M1,A,A\nA,M1,A,B", "D,M1,A,A\nA,M1,A,A\nC0,M1,A,A\nD,M2,A,A\nA,M2,A,A\nC0,M2,A,A")
  found = verdicts(herd_of(animals, markers: markers))
  expect found.size == animals.count(",D,") and found.all(verdict => verdict.ends_with("doubtful"))
}

test "a bull isn't excluded for being away from a dam who is blamed herself" {
  var animals = "S,M,,,,,,\n", movements = "S,2022-01-01,Hill\n"
  for at in 0..6 {
    animals += "D{at},F,,,,,,\nC{at},F,2024-01-01,2024-01-31,D{at},S,,\n"
    movements += "D{at},2022-01-01,North\n"
  }

  expect verdicts(herd_of(animals, movements, "C0,M1,A,A\nS,M1,A,A\nD0,M1,B,B"))[..3]
    == ["dam of C0 excluded", "sire of C0 doubtful", "sire of C1 excluded"]
}

test "of three calves that are all too close, the first in the file doesn't lose its dam" {
  calves = [1, 3, 5].map(month => "C{month},M,2024-0{month}-01,2024-0{month}-10,D,,,\n").join("")
  expect verdicts(herd_of("D,F,,,,,,\n{calves}"))
    == ["dam of C1 doubtful", "dam of C3 doubtful", "dam of C5 doubtful"]
}

test "one misplaced calf doesn't exclude the dam for all of a dozen others" {
  calves = List.filled_by(12, at => "C{at},F,2024-01-01,2024-01-31,D,,,\n").join("")
  found = verdicts(herd_of("D,F,,,,,,\n{calves}L,F,2024-06-01,2024-06-01,D,,,"))
  expect found.count(verdict => verdict.ends_with("doubtful")) == 13
}

test "when either of two calves would squeeze a third out, the rows' order doesn't matter" {
  rest = "D,F,,,,,,\nB,F,2023-07-01,2024-01-01,D,,,\nC,F,2024-06-01,2024-06-01,D,,,\n"
  (one, other) = ("A1,F,2023-01-01,2023-01-01,D,,,yes\n", "A2,F,2023-01-01,2023-01-01,D,,,yes\n")
  expect verdicts(herd_of("{rest}{one}{other}")) == verdicts(herd_of("{rest}{other}{one}"))
}

test "if only her yard records keep a dam from fitting with the sire, neither is excluded" {
  animals = "D,F,,,,,,\nS,M,,,,,,\nC,F,2024-01-01,2024-01-31,D,S,,"
  castration = "S,2023-04-15,castrated\n"
  expect verdicts(herd_of(animals, events: "{castration}D,2023-06-13,empty")).is_empty()
  expect verdicts(herd_of(animals, events: "{castration}D,2023-06-14,empty"))
    == ["dam of C doubtful", "sire of C doubtful"]

  // A test that rules her out by itself says nothing of him.
  expect verdicts(herd_of(animals, events: "{castration}D,2023-10-01,empty"))
    == ["dam of C excluded"]
}

test "a pregnant test that clears a cow's sex puts no other parent in doubt" {
  var animals = """
    X,F,,,,,,
    B,M,,,,,,
    D,F,,,,,,
    C0,M,2019-03-01,2019-03-31,D,X,,
    C1,M,2020-03-01,2020-03-31,D,B,,
    C2,M,2021-03-01,2021-03-31,D,B,,

    """
  for at in 0..each(0..9) { animals += "Z{at},M,2019-03-01,2019-03-31,,X,,\n" }

  var markers = ""
  for (tags, count) in [("X C0", each(0..5)), ("B C1 C2", 3)] {
    for tag in tags.words() {
      for marker in 0..count { markers += "{tag},M{marker},1,1\n" }
    }
  }

  movements = "D,2000-01-01,North\nX,2000-01-01,South\nB,2000-01-01,South"
  untested = Review(herd_of(animals, movements, markers), Limits {})
  tested = Review(herd_of(animals, movements, markers, events: "X,2018-01-01,pregnant"), Limits {})
  expect tested.doubtful_links().all(link => untested.doubts.has(link))
  expect tested.blames.all(blame => blame.entries().all(entry => entry is not :sex(_)))
}
