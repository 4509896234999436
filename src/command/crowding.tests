// What the command says of a cow whose calves can't all be spaced.
import server/scenarios { CommandResult }
import ../main { clean_report, overview, run_on }

with scenarios

const cow = "D,F,2015-01-01,2015-12-31,,,,\n"

// Takes each calf's tag and birth range. They're D's, and begin on line 3.
fn crowded_report(animal_count: Int, calves: [(Str, Str)], dam_dates: [Str] = []) -> CommandResult {
  var blames = "", dates = "", sections = ""
  for at, (tag, born) in calves {
    entry = "the dam of {tag}, recorded as D (animals.csv line {at + 3})"
    blames += if at == 0 {
      "  1. {entry}: explains 1 conflict\n"
    } else {
      "     or, just as likely, {entry}\n"
    }

    dates += "        {tag} was born {born} (animals.csv line {at + 3}).\n"
  }

  for line in dam_dates { dates += "        {line}\n" }
  for at, (tag, born) in calves {
    sections += "\n{tag}, born {born} (animals.csv line {at + 3})\n  Dam D is doubtful.\n"
      + "    - These {calves.size} calves of hers can't all be 280 days apart.\n{dates}"
      + "    Most likely wrong: one of those at no. 1 above.\n    No other animal could fit.\n"
  }

  stdout = "{overview(animal_count)}Found {calves.size} doubtful parents.\n\n"
    + "Entries most likely to be wrong\n{blames}{sections}"
  CommandResult { exit_code: 1, stdout }
}

fn three_calves(born_to: Str) -> Text {
  "ABC".char_list().map(tag => "{tag},M,2023-01-01,{born_to},D,,,no\n").join("")
}

test "three calves in one year are in doubt, and one from another year isn't" {
  born = "between 2023-01-01 and 2023-12-31"
  expect run_on("{cow}{three_calves("2023-12-31")}E,M,2020-01-01,2020-12-31,D,,,no\n")
    == crowded_report(5, [("A", born), ("B", born), ("C", born)])
}

test "three calvings need 560 days, and no more" {
  expect run_on(cow + three_calves("2024-07-14")) == clean_report(4)

  born = "between 2023-01-01 and 2024-07-13"
  expect run_on(cow + three_calves("2024-07-13"))
    == crowded_report(4, [("A", born), ("B", born), ("C", born)])
}

test "the calf whose range begins first may be born last" {
  expect run_on(
    cow + """
      A,M,2022-01-01,2023-12-31,D,,,no
      B,M,2022-03-01,2022-03-01,D,,,no
      C,M,2022-12-06,2022-12-31,D,,,no
      """
  ) == clean_report(4)
}

test "marked twins may share a calving" {
  expect run_on(
    cow + """
      A,M,2023-01-01,2023-12-31,D,,,yes
      B,M,2023-01-01,2023-12-31,D,,,yes
      C,M,2023-01-01,2023-12-31,D,,,no
      """
  ) == clean_report(4)
}

test "a chain of near misses is one conflict" {
  expect run_on(
    cow + """
      A,M,2021-01-01,2021-01-01,D,,,no
      B,M,2021-08-01,2021-12-01,D,,,no
      C,M,2022-04-01,2022-08-01,D,,,no
      E,M,2023-02-15,2023-02-15,D,,,no
      """
  )
    == crowded_report(5, [
      ("A", "on 2021-01-01"),
      ("B", "between 2021-08-01 and 2021-12-01"),
      ("C", "between 2022-04-01 and 2022-08-01"),
      ("E", "on 2023-02-15"),
    ])
}

test "a crowded group's evidence shows that the dam was too young for part of it" {
  animals = """
    D,F,2021-06-01,2021-06-01,,,,
    A,M,2022-01-01,2022-12-31,D,,,
    B,M,2022-01-01,2022-12-31,D,,,
    """
  born = "between 2022-01-01 and 2022-12-31"
  expect run_on(animals) == crowded_report(
    3,
    [("A", born), ("B", born)],
    [
      "D was born on 2021-06-01 (animals.csv line 2), and was too young to calve before 2022-08-15.",
    ],
  )
}

test "a crowded group's evidence shows the dam's birth and her death, once each" {
  animals = """
    D,F,2020-06-01,2020-06-30,,,2022-12-31,
    A,M,2021-01-01,2023-12-31,D,,,
    B,M,2021-01-01,2023-12-31,D,,,
    C,M,2021-01-01,2023-12-31,D,,,
    """
  born = "between 2021-01-01 and 2023-12-31"
  expect run_on(animals) == crowded_report(
    4,
    [("A", born), ("B", born), ("C", born)],
    [
      "D was born between 2020-06-01 and 2020-06-30 (animals.csv line 2), and was too young to calve before 2021-08-15.",
      "D died on 2022-12-31 (animals.csv line 2).",
    ],
  )
}

test "a cow with two calves that year could only have a third as a twin" {
  rows = """
    G,F,2015-01-01,2015-12-31,,,,
    A,M,2023-01-01,2023-12-31,D,,,
    B,M,2023-01-01,2023-12-31,D,,,
    X,M,2023-01-01,2023-12-31,,,,
    """
  stdout = """
    {overview(5)}
    X, born between 2023-01-01 and 2023-12-31 (animals.csv line 6)
      Dam is not recorded.
        2 other animals could still fit:
          G
          D: only if the calf is a twin
      Sire is not recorded.
        No other animal could fit.

    """
  expect run_on(cow + rows, options: "--animal X") == CommandResult { stdout }
}
