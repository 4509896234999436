// How the command reads a marker's copies.
import server/scenarios { CommandResult }
import ../main { run_on }

with scenarios

fn sired_by_s(tags: Str) -> Text {
  tags.words().map(tag => "{tag},F,2023-09-01,2023-10-31,,S,,\n").join("")
}

test "a number is one copy however it's written, in one animal or two" {
  markers = """
    S,BM1824,178,182
    K,BM1824,178.0,188.0
    L,BM1824,0182,190
    S,BM1824,182.00,178.0
    """
  stdout = """
    Read 3 animals: 0 with a replaced tag, 0 with movements and 3 with marker results.
    No recorded parent conflicts with these records.

    """
  expect run_on("S,M,,,,,,\n{sired_by_s("K L")}", markers: markers) == CommandResult { stdout }
}

test "a copy that's zero or negative wasn't read" {
  markers = "S,BM1824,178,182\nK,BM1824,000,000\nL,BM1824,-9,-9\nN,BM1824,190,0.0\n"
  stdout = """
    Read 4 animals: 0 with a replaced tag, 0 with movements and 2 with marker results.
    No recorded parent conflicts with these records.

    """
  expect run_on("S,M,,,,,,\n{sired_by_s("K L N")}", markers: markers) == CommandResult { stdout }
}

test "numbers that differ still exclude, and each is shown as it's first spelled" {
  animals = "S,M,,,,,,\nU,M,,,,,,\nV,M,,,,,,\nW,M,,,,,,\n{sired_by_s("K")}"
  markers = """
    S,BM1824,178,182
    U,BM1824,180,-1
    V,BM1824,178.1,180
    W,BM1824,19,1900
    K,BM1824,178.10,190.0
    """
  stdout = """
    Read 5 animals: 0 with a replaced tag, 0 with movements and 5 with marker results.
    Found 1 doubtful parent.

    Entries most likely to be wrong
      1. the sire of K, recorded as S (animals.csv line 6): explains 1 conflict

    K, born between 2023-09-01 and 2023-10-31 (animals.csv line 6)
      Sire S is excluded.
        - At 1 marker, the calf has no copy that could have come from this parent.
            BM1824: K has 178.1/190.0 (markers.csv line 6), S has 178/182 (markers.csv line 2).
        Most likely wrong: this entry.
        2 other animals could still fit:
          V: 1 marker agrees
          U

    """
  expect run_on(animals, markers: markers) == CommandResult { exit_code: 1, stdout }
}
