import ./conflicts { find_conflicts }
import ./evidence { describe_entry }
import ./helpers { herd_of }

// The entries that have a part in the herd's first conflict, as the report words them.
fn suspected(herd: Herd) -> List<Text> {
  conflict = find_conflicts(herd, Limits {})[0]
  suspected_entries(herd, conflict, Limits {}).map(entry => describe_entry(herd, entry))
}

test "a parent's sex or death is suspected along with the calf's row" {
  expect suspected(herd_of("S,F,,,,,,\nC,F,,,,S,,"))
    == ["the sire of C, recorded as S (animals.csv line 3)", "the sex of S (animals.csv line 2)"]
  expect suspected(herd_of("D,F,,,,,2020-01-01,\nC,F,2020-01-02,,D,,,")) == [
    "the dam of C, recorded as D (animals.csv line 3)",
    "the birth range of C (animals.csv line 3)",
    "the date of death of D (animals.csv line 2)",
  ]
}

test "a dam's own dates aren't suspected if they cost the calf no day" {
  calves = "A,F,2021-03-16,2021-03-31,D,,,\nB,F,2021-03-16,2021-03-31,D,,,"
  expect suspected(herd_of("D,F,2020-01-01,2020-01-01,,,2021-03-31,\n{calves}")) == [
    "the dam of A, recorded as D (animals.csv line 3)",
    "the twin column of A and B (animals.csv lines 3 and 4)",
    "the dam of B, recorded as D (animals.csv line 4)",
    "the birth range of B (animals.csv line 4)",
  ]
}

test "a heifer's birth is suspected, and each move that kept her from the bull" {
  herd = herd_of(
    "D,F,2020-01-01,2020-01-01,,,,\nS,M,,,,,,\nC,F,2021-03-20,2021-03-31,D,S,,",
    "D,2020-01-01,North\nS,2020-01-01,North\nS,2020-06-28,Hill\nS,2020-07-05,River",
  )
  expect suspected(herd) == [
    "the dam of C, recorded as D (animals.csv line 4)",
    "the sire of C, recorded as S (animals.csv line 4)",
    "the birth range of D (animals.csv line 2)",
    "a move of S, which may have gone to North then or later (movements.csv line 4)",
    "a move of S, which may have gone to North then or later (movements.csv line 5)",
    "a move of D, which may have gone to Hill then or later (movements.csv line 2)",
    "a move of D, which may have gone to River then or later (movements.csv line 2)",
  ]
}

const sire_and_calf = "S,M,,,,,,\nC,F,,,,S,,"

test "a single result is only suspected if no other marker fails" {
  one = "S,M1,A,A\nC,M1,B,B\n"
  wholes: List<Text> = [
    "the sire of C, recorded as S (animals.csv line 3)",
    "the marker sample of C (markers.csv)",
    "the marker sample of S (markers.csv)",
  ]
  results: List<Text> = [
    "the M1 result of C (markers.csv line 3)",
    "the M1 result of S (markers.csv line 2)",
  ]
  expect suspected(herd_of(sire_and_calf, markers: one)) == wholes + results
  expect suspected(herd_of(sire_and_calf, markers: "{one}S,M2,A,A\nC,M2,B,B")) == wholes
}

test "only the recorded dams are suspected in a crowded group of more than ten" {
  count = each(10, 11)
  calves = List.filled_by(count, at => "C{at},F,2023-01-01,2023-12-31,D,,,\n").join("")
  entries = suspected(herd_of("D,F,,,,,,\n{calves}"))
  expect entries.all(entry => entry.starts_with("the dam of")) == (count == 11)
  expect entries.any(entry => entry.starts_with("the twin column")) == (count == 10)
}

test "a spaying or a test is suspected if correcting it alone would leave a day" {
  animals = "D,F,,,,,,\nC,F,2024-01-01,2024-01-31,D,,,"
  events = "D,2023-04-15,spayed\nD,2023-06-14,empty\n"
  spaying = "the spaying of D (events.csv line 2)"
  expect suspected(herd_of(animals, events: events))[2..]
    == ["the pregnancy test of D (events.csv line 3)", spaying]
  expect suspected(herd_of(animals, events: "{events}D,2023-06-15,empty"))[2..] == [spaying]
}
