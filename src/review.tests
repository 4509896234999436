import ./helpers { herd_of, link_name }

fn verdicts(herd: Herd) -> List<Text> {
  review = Review(herd, Limits {})
  review.doubtful_links().map(link => {
    "{link_name(herd, link)} {if review.is_excluded(link) { "excluded" } else { "doubtful" }}"
  })
}

test "a bull that was elsewhere is excluded, unless the dam is the likelier mistake" {
  animals = "D,F,,,,,,\nS,M,,,,,,\nC,F,2024-01-01,2024-01-31,D,S,,"
  movements = "D,2022-01-01,North\nS,2022-01-01,Hill"
  expect verdicts(herd_of(animals, movements)) == ["sire of C excluded"]
  expect verdicts(herd_of(animals, movements, "C,M1,A,A\nS,M1,A,A\nC,M2,B,B\nS,M2,B,B"))
    == ["dam of C doubtful", "sire of C doubtful"]
}

test "a loop doesn't exclude any one link, unless it's the only one" {
  expect verdicts(herd_of("A,F,,,B,,,\nB,F,,,A,,,")) == ["dam of A doubtful", "dam of B doubtful"]
  expect verdicts(herd_of("A,F,,,A,,,")) == ["dam of A excluded"]
}

test "of two calves that are too close, only the one that's the likelier mistake loses its dam" {
  animals = "D,F,,,,,,\nA,F,2024-01-01,2024-01-31,D,,,\nB,F,2024-06-01,2024-06-30,D,,,"
  expect verdicts(herd_of(animals)) == ["dam of A doubtful", "dam of B doubtful"]
  expect verdicts(herd_of(animals, markers: "D,M1,A,A\nA,M1,A,B"))
    == ["dam of A doubtful", "dam of B excluded"]
}

test "a dam isn't excluded if unrecorded twins would explain her calves, even when she's blamed" {
  calves = List.filled_by(each(1, 11), at => "C{at},F,2024-01-01,2024-01-31,D,,,\n").join("")
  animals = "D,F,,,,,,\nA,F,2024-01-01,2024-01-31,D,,,\n{calves}"
  markers =
    each("", "D,M1,A,A\nA,M1,A,B", "D,M1,A,A\nA,M1,A,A\nC0,M1,A,A\nD,M2,A,A\nA,M2,A,A\nC0,M2,A,A")
  found = verdicts(herd_of(animals, markers: markers))
  expect found.size == animals.count(",D,") and found.all(verdict => verdict.ends_with("doubtful"))
}
