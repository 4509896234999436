// What the command says of two parents who each fit alone, but not together.
import server/scenarios { CommandResult }
import ../main { run_on }

with scenarios

test "a heifer who only met the sire too young is shown with her breeding age and her death" {
  animals = """
    D,F,2020-01-01,2020-01-01,,,2021-03-25,
    S,M,,,,,,
    K,F,2021-03-01,2021-03-31,D,S,,
    """
  movements = "D,2020-01-01,North\nS,2020-01-01,North\nS,2020-06-28,Hill\n"
  stdout = """
    Read 3 animals: 0 with a replaced tag, 2 with movements and 0 with marker results.
    Found 2 doubtful parents.

    Entries most likely to be wrong
      1. the sire of K, recorded as S (animals.csv line 4): explains 1 conflict

    K, born between 2021-03-01 and 2021-03-31 (animals.csv line 4)
      Dam D is doubtful.
        - The dam could only have had this calf by this sire if she conceived too young.
            D was born on 2020-01-01 (animals.csv line 2), and was too young to breed before 2020-06-29.
            D died on 2021-03-25 (animals.csv line 2).
            S was in North between 2020-01-01 and 2020-06-28 (movements.csv line 3).
            S was in Hill on or after 2020-06-28 (movements.csv line 4).
            D was in North on or after 2020-01-01 (movements.csv line 2).
        Most likely wrong: the sire of K, recorded as S (animals.csv line 4).
        No other animal could fit.
      Sire S is doubtful.
        - The dam could only have had this calf by this sire if she conceived too young.
            D was born on 2020-01-01 (animals.csv line 2), and was too young to breed before 2020-06-29.
            D died on 2021-03-25 (animals.csv line 2).
            S was in North between 2020-01-01 and 2020-06-28 (movements.csv line 3).
            S was in Hill on or after 2020-06-28 (movements.csv line 4).
            D was in North on or after 2020-01-01 (movements.csv line 2).
        Most likely wrong: this entry.
        No other animal could fit, with D as the other parent.

    """
  expect run_on(animals, movements) == CommandResult { exit_code: 1, stdout }
}

test "yard records that keep a pair apart are shown with the dam's first" {
  animals = "D,F,,,,,,\nS,M,,,,,,\nK,F,2024-01-01,2024-01-31,D,S,,\n"
  movements = "D,2022-01-01,North\nS,2022-01-01,North\n"
  events = "S,2023-04-15,castrated\nD,2023-05-01,spayed\nD,2023-06-14,empty\n"
  stdout = """
    Read 3 animals: 0 with a replaced tag, 2 with movements and 0 with marker results.
    Read 3 yard records.
    Found 2 doubtful parents.

    Entries most likely to be wrong
      1. the sire of K, recorded as S (animals.csv line 4): explains 1 conflict

    K, born between 2024-01-01 and 2024-01-31 (animals.csv line 4)
      Dam D is doubtful.
        - The dam's yard records leave no day on which she could have conceived this calf by this sire.
            D tested empty on 2023-06-14 (events.csv line 4).
            D was spayed on 2023-05-01 (events.csv line 3).
            S was castrated on 2023-04-15 (events.csv line 2).
            S was in North on or after 2022-01-01 (movements.csv line 3).
            D was in North on or after 2022-01-01 (movements.csv line 2).
        Most likely wrong: the sire of K, recorded as S (animals.csv line 4).
        No other animal could fit.
      Sire S is doubtful.
        - The dam's yard records leave no day on which she could have conceived this calf by this sire.
            D tested empty on 2023-06-14 (events.csv line 4).
            D was spayed on 2023-05-01 (events.csv line 3).
            S was castrated on 2023-04-15 (events.csv line 2).
            S was in North on or after 2022-01-01 (movements.csv line 3).
            D was in North on or after 2022-01-01 (movements.csv line 2).
        Most likely wrong: this entry.
        No other animal could fit, with D as the other parent.

    """
  expect run_on(animals, movements, events: events) == CommandResult { exit_code: 1, stdout }
}
