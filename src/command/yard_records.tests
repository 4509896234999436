// What the command makes of castrations, spayings and pregnancy tests.
import server/scenarios { CommandResult }
import ../main { overview, run_on }

with scenarios

fn adults(sex: Str, tags: Str) -> Text {
  tags.words().map(tag => "{tag},{sex},2019-01-01,2019-03-01,,,,\n").join("")
}

const calf_of_d = "K,M,2023-09-01,2023-10-31,D,,,\n"

test "the second line counts the yard records, with repeats but not blank lines" {
  (count, words) = each((0, "0 yard records"), (1, "1 yard record"), (1000, "1,000 yard records"))
  events = "D,2023-04-14,empty\n\n".repeat(count)
  for options in ["", "--animal D"] {
    expect run_on(adults("F", "D"), events: events, options: options).stdout.lines()[1]
      == "Read {words}."
  }
}

test "a cow can't be empty and pregnant on one day" {
  stderr = "pedigree: events.csv line 3: D tested empty on the same date on line 2\n"
  expect run_on(adults("F", "D"), events: "D,2023-04-14,empty\nD,2023-04-14,pregnant\n")
    == CommandResult { exit_code: 2, stderr }
}

const after_castration = """
    Sire S is excluded.
      - The calf was conceived between 2022-10-31 and 2023-02-13, outside the sire's breeding life.
          S was castrated on 2022-10-30 (events.csv line 2).

  """

test "a steer may sire a calf until the day of his castration, if that's recorded" {
  animals = "{adults("steer", "S U V W")}K,F,2023-09-01,2023-10-31,,S,,\n"
  events = """
    S,2022-10-30,castrated
    U,2022-10-31,castrated
    v0,2019-06-01,Castrated
    S,2022-10-30,castrated
    """
  stdout = """
    Read 5 animals: 1 with a replaced tag, 0 with movements and 0 with marker results.
    Read 4 yard records.
    Found 1 doubtful parent.

    Entries most likely to be wrong
      1. the sire of K, recorded as S (animals.csv line 6): explains 1 conflict

    K, born between 2023-09-01 and 2023-10-31 (animals.csv line 6)
    {after_castration}    Most likely wrong: this entry.
        2 other animals could still fit:
          U
          W

    """
  expect run_on(animals, tags: "V0,V,\n", events: events) == CommandResult { exit_code: 1, stdout }
}

test "four calves by a steer point to the row of his castration" {
  entry = "the castration of S (events.csv line 2)"
  var animals = adults("M", "S")
  var stdout = "{overview(5)}Read 1 yard record.\nFound 4 doubtful parents.\n\n"
    + "Entries most likely to be wrong\n  1. {entry}: explains 4 conflicts\n"
  for at, tag in ["K", "L", "M", "N"] {
    animals += "{tag},F,2023-09-01,2023-10-31,,S,,\n"
    stdout += "\n{tag}, born between 2023-09-01 and 2023-10-31 (animals.csv line {at + 3})\n"
      + "{after_castration}    Most likely wrong: {entry}.\n    No other animal could fit.\n"
  }

  expect run_on(animals, events: "S,2022-10-30,castrated\n")
    == CommandResult { exit_code: 1, stdout }
}

test "a spayed cow may still calve from an earlier conception" {
  events = "D,2022-10-30,spayed\nE,2022-10-31,spayed\nG,2020-05-01,spayed\n"
  stdout = """
    {overview(4)}Read 3 yard records.
    Found 1 doubtful parent.

    Entries most likely to be wrong
      1. the dam of K, recorded as D (animals.csv line 5): explains 1 conflict

    K, born between 2023-09-01 and 2023-10-31 (animals.csv line 5)
      Dam D is excluded.
        - No day in the birth range falls in the dam's breeding life.
            D was spayed on 2022-10-30 (events.csv line 2).
        Most likely wrong: this entry.
        1 other animal could still fit:
          E

    """
  expect run_on(adults("F", "D E G") + calf_of_d, events: events)
    == CommandResult { exit_code: 1, stdout }
}

test "two empty tests may leave no day between them, and are shown by date" {
  events = "D,2023-06-20,empty\nD,2021-06-01,empty\nD,2022-12-15,empty\n"
  stdout = """
    {overview(2)}Read 3 yard records.
    Found 1 doubtful parent.

    Entries most likely to be wrong
      1. the dam of K, recorded as D (animals.csv line 3): explains 1 conflict

    K, born between 2023-01-01 and 2023-12-31 (animals.csv line 3)
      Dam D is excluded.
        - No day in the birth range fits her pregnancy tests.
            D tested empty on 2022-12-15 (events.csv line 4).
            D tested empty on 2023-06-20 (events.csv line 2).
        Most likely wrong: this entry.
        No other animal could fit.

    """
  expect run_on("{adults("F", "D")}K,M,2023-01-01,2023-12-31,D,,,\n", events: events)
    == CommandResult { exit_code: 1, stdout }
}

test "a test that leaves a calf too close to another is shown between the sibling and the dam" {
  animals = """
    D,F,2021-12-01,2021-12-01,,,,
    K,F,2023-01-01,2023-12-31,D,,,
    L,F,2024-02-01,2024-02-01,D,,,
    """
  events = "D,2022-12-01,empty\n"
  stdout = """
    Read 3 animals: 0 with a replaced tag, 0 with movements and 0 with marker results.
    Read 1 yard record.
    Found 2 doubtful parents.

    Entries most likely to be wrong
      1. the dam of K, recorded as D (animals.csv line 3): explains 1 conflict
         or, just as likely, the dam of L, recorded as D (animals.csv line 4)

    K, born between 2023-01-01 and 2023-12-31 (animals.csv line 3)
      Dam D is doubtful.
        - No day that fits her pregnancy tests is 280 days clear of her other calves.
            L was born on 2024-02-01 (animals.csv line 4).
            D tested empty on 2022-12-01 (events.csv line 2).
            D was born on 2021-12-01 (animals.csv line 2), and was too young to calve before 2023-02-14.
        Most likely wrong: one of those at no. 1 above.
        No other animal could fit.

    L, born on 2024-02-01 (animals.csv line 4)
      Dam D is doubtful.
        - For her calf K: No day that fits her pregnancy tests is 280 days clear of her other calves.
            L was born on 2024-02-01 (animals.csv line 4).
            D tested empty on 2022-12-01 (events.csv line 2).
            D was born on 2021-12-01 (animals.csv line 2), and was too young to calve before 2023-02-14.
        Most likely wrong: one of those at no. 1 above.
        No other animal could fit.

    """
  expect run_on(animals, events: events) == CommandResult { exit_code: 1, stdout }
}

test "a bull is only listed if he was with the dam late enough for her test to miss it" {
  movements = """
    D,2022-06-01,North
    A,2022-06-01,North
    A,2022-12-31,River
    B,2022-06-01,North
    B,2023-01-01,River
    """
  animals = adults("F", "D") + adults("M", "A B") + calf_of_d
  stdout = """
    Read 4 animals: 0 with a replaced tag, 3 with movements and 0 with marker results.
    Read 1 yard record.

    K, born between 2023-09-01 and 2023-10-31 (animals.csv line 5)
      Dam D is not in doubt.
        No other animal could fit.
      Sire is not recorded.
        1 other animal could still fit, with D as the other parent:
          B: in the same paddock

    """
  expect run_on(animals, movements, events: "D,2023-03-01,empty\n", options: "--animal K")
    == CommandResult { stdout }
}

test "a pregnancy test holds to the day, by the detection age that's in use" {
  animals = adults("F", "D E G H J") + calf_of_d
  events = """
    D,2023-04-14,empty
    E,2023-04-13,empty
    G,2023-08-31,empty
    H,2023-09-01,empty
    H,2022-12-29,pregnant
    J,2022-12-30,pregnant
    """
  stdout = """
    {overview(6)}Read 6 yard records.
    Found 1 doubtful parent.

    Entries most likely to be wrong
      1. the dam of K, recorded as D (animals.csv line 7): explains 1 conflict

    K, born between 2023-09-01 and 2023-10-31 (animals.csv line 7)
      Dam D is excluded.
        - No day in the birth range fits her pregnancy tests.
            D tested empty on 2023-04-14 (events.csv line 2).
        Most likely wrong: this entry.
        3 other animals could still fit:
          J: tested pregnant
          E
          H

    """
  expect run_on(animals, events: events) == CommandResult { exit_code: 1, stdout }
  expect run_on(animals, events: events, options: "--detection-age 61") == CommandResult {
    stdout: "{overview(6)}Read 6 yard records.\nNo recorded parent conflicts with these records.\n",
  }
}

test "testing pregnant counts after markers and twins, and before the paddock" {
  moves = ["S", "Near", "Twin", "All"].map(tag => "{tag},2022-01-01,North\n").join("")
  markers = "K,M,1,1\nAll,M,1,1\n"
  animals = adults("F", "Twin Plain Near Tested All")
    + adults("M", "S")
    + "K,M,2023-09-01,2023-10-31,,S,,\nL,M,2023-09-01,2023-10-31,Twin,,,\nN,M,2023-09-01,2023-10-31,All,,,\n"
  events = """
    Twin,2023-04-01,pregnant
    All,2023-04-01,pregnant
    Tested,2023-10-31,pregnant
    Plain,2023-11-01,pregnant
    """
  expect run_on(animals, moves, markers, events: events, options: "--animal K").stdout.contains("""
    5 other animals could still fit, with S as the other parent:
          All: 1 marker agrees, tested pregnant, in the same paddock, only if the calf is a twin
          Tested: tested pregnant
          Near: in the same paddock
          Plain
          Twin: tested pregnant, in the same paddock, only if the calf is a twin

    """)
}
