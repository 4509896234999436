// Where the command takes a placeholder for a blank, and where it refuses one.
import server/scenarios { CommandResult }
import ../main { clean_report, overview, run_on }

with scenarios

const calf_and_parents = """
  D,F,2018-01-01,2018-01-01,,,,
  S,M,2018-01-01,2018-01-01,,,,
  K,F,2023-09-01,2023-09-01,D,S,,

  """

test "a placeholder may stand for a birth, a death, a twin or a change's date" {
  animals = """
    D,F,unknown,?,,,-,N/A
    S,M,2018-01-01,unk,,,?,?
    K,F,2023-09-01,2023-09-01,D2,S,NA,--
    """
  stdout = """
    Read 3 animals: 1 with a replaced tag, 0 with movements and 0 with marker results.
    No recorded parent conflicts with these records.

    """
  expect run_on(animals, tags: "D,D2,unknown\n") == CommandResult { stdout }
}

test "an unknown paddock or copy doesn't exclude a sire" {
  movements = "D,2020-01-01,North\nS,2020-01-01,River\nS,2022-12-15,Unknown\n"
  markers = "K,M1,178,180\nS,M1,unknown,UNK\nK,M2,90,92\nS,M2,90,94\n"
  stdout = """
    Read 3 animals: 0 with a replaced tag, 2 with movements and 2 with marker results.
    No recorded parent conflicts with these records.

    """
  expect run_on(calf_and_parents, movements, markers) == CommandResult { stdout }
}

test "Unknown Creek and 0 are paddocks, and a bull who went to ? could be anywhere" {
  movements = """
    D,2020-01-01,Unknown Creek
    S,2020-01-01,0
    B,2020-01-01,River
    B,2021-01-01,?
    """
  stdout = """
    Read 4 animals: 0 with a replaced tag, 3 with movements and 0 with marker results.
    Found 1 doubtful parent.

    Entries most likely to be wrong
      1. the sire of K, recorded as S (animals.csv line 4): explains 1 conflict

    K, born on 2023-09-01 (animals.csv line 4)
      Sire S is excluded.
        - S was never with the dam, D, while he could have sired the calf: between 2022-10-31 and 2022-12-15.
            S was in 0 on or after 2020-01-01 (movements.csv line 3).
            D was in Unknown Creek on or after 2020-01-01 (movements.csv line 2).
        Most likely wrong: this entry.
        1 other animal could still fit, with D as the other parent:
          B

    """
  expect run_on("{calf_and_parents}B,M,2018-01-01,2018-01-01,?,?,,\n", movements: movements)
    == CommandResult { exit_code: 1, stdout }
}

test "placeholders for parents raise no doubt, and aren't counted" {
  animals = """
    D,F,2018-01-01,2018-01-01,0,0,,
    S,M,2018-01-01,2018-01-01,n/a,NA,,
    K1,F,2022-09-01,2022-09-01,D, Unknown ,,
    K2,F,2023-09-01,2023-09-01,?,UNK,,
    K3,M,2023-09-01,2023-09-01,-,--,,
    """
  expect run_on(animals) == clean_report(5)
}

test "an unknown sire is not recorded, and the bulls that could fit are listed" {
  animals = """
    D,F,2018-01-01,2018-01-01,,,,
    S,M,2018-01-01,2018-01-01,,,,
    K,F,2023-09-01,2023-09-01,D,unknown,,
    """
  stdout = """
    {overview(3)}
    K, born on 2023-09-01 (animals.csv line 4)
      Dam D is not in doubt.
        No other animal could fit.
      Sire is not recorded.
        1 other animal could still fit, with D as the other parent:
          S

    """
  expect run_on(animals, options: "--animal K") == CommandResult { stdout }
}

test "a sire that's nearly a placeholder is still reported" {
  (bull_parent, dam, sire) = each(("0", "?", "B17?"), ("", "0", "00"))
  animals = """
    B17,M,2018-01-01,2018-01-01,{bull_parent},{bull_parent},,
    K,F,2023-09-01,2023-09-01,{dam},{sire},,
    """
  stdout = """
    {overview(2)}Found 1 doubtful parent.

    Entries most likely to be wrong
      1. the sire of K, recorded as {sire} (animals.csv line 3): explains 1 conflict

    K, born on 2023-09-01 (animals.csv line 3)
      Sire {sire} is excluded.
        - No animal has this tag, or ever had it.
        Most likely wrong: this entry.
        1 other animal could still fit:
          B17

    """
  expect run_on(animals) == CommandResult { exit_code: 1, stdout }
}

test "a row of placeholders is skipped, and the evidence still cites the right lines" {
  animals = """
    D,F,2020-01-01,2020-01-01,0,0,,
    ,,?,?,0,unknown,,
    K,F,2021-04-01,2021-04-01,D,?,,
    """
  events = "D,2020-06-28,spayed\n"
  stdout = """
    Read 2 animals: 0 with a replaced tag, 0 with movements and 0 with marker results.
    Read 1 yard record.
    Found 1 doubtful parent.

    Entries most likely to be wrong
      1. the dam of K, recorded as D (animals.csv line 4): explains 1 conflict

    K, born on 2021-04-01 (animals.csv line 4)
      Dam D is excluded.
        - No day in the birth range falls in the dam's breeding life.
            D was born on 2020-01-01 (animals.csv line 2), and was too young to breed before 2020-06-29.
            D was spayed on 2020-06-28 (events.csv line 2).
        Most likely wrong: this entry.
        No other animal could fit.

    """
  expect run_on(animals, events: events) == CommandResult { exit_code: 1, stdout }
}

test "the date of a move has to be known, though that of a death doesn't" {
  stderr =
    "pedigree: movements.csv line 2: date is \"unknown\", and not a date such as 2024-03-31\n"
  expect run_on("D,F,2018-01-01,2018-01-01,,,?,\n", movements: "D,unknown,North\n")
    == CommandResult { exit_code: 2, stderr }
}

fn needs_a_name(place: Str, column: Str, typed: Str) -> CommandResult {
  message = "{column} is \"{typed}\", which is a placeholder, but the tag needs a name of its own"
  CommandResult { exit_code: 2, stderr: "pedigree: {place}: {message}\n" }
}

test "a lost tag that's written ? is refused" {
  animals = "A,F,2018-01-01,2018-01-01,,,,\nK,F,2023-09-01,2023-09-01,?,,,\n"
  expect run_on(animals, tags: "?,A,\n") == needs_a_name("tags.csv line 2", "old_tag", "?")
}

test "a stand-in row called Unknown is refused" {
  animals = """
    Unknown,F,,,,,,
    K1,F,2023-03-01,2023-03-31,unknown,,,
    K2,F,2023-03-01,2023-03-31,unknown,,,
    """
  expect run_on(animals) == needs_a_name("animals.csv line 2", "tag", "Unknown")
}

test "a new tag that's written 0 is refused" {
  expect run_on("A,F,,,,,,\n", tags: "A,0,2020-01-01\n")
    == needs_a_name("tags.csv line 2", "new_tag", "0")
}
