// Which entries the command names as most likely to be wrong.
import server/scenarios { CommandResult }
import ../main { overview, run_on }

with scenarios

test "a bull's sex isn't blamed when as many calves have him as their sire" {
  var animals = "S,M,,,,,,\n", blames = "", sections = ""
  for at in 0..3 {
    (first, last) = ("{2019 + at}-03-01", "{2019 + at}-03-31")
    line = "(animals.csv line {at + 3})"
    animals += "C{at},M,{first},{last},S,,,\n"
    blames += "  {at + 1}. the dam of C{at}, recorded as S {line}: explains 1 conflict\n"
    sections += """

      C{at}, born between {first} and {last} {line}
        Dam S is excluded.
          - S is male (animals.csv line 2).
          Most likely wrong: this entry.
          No other animal could fit.

      """
  }

  for at in 3..6 { animals += "C{at},M,2019-03-01,2019-03-31,,S,,\n" }
  stdout = "{overview(7)}Found 3 doubtful parents.\n\n"
    + "Entries most likely to be wrong\n{blames}{sections}"
  expect run_on(animals) == CommandResult { exit_code: 1, stdout }
}

test "an impossible dam that makes two loops is blamed alone" {
  animals = """
    G,F,2010-03-01,2010-03-31,K,,,
    A,F,2013-03-01,2013-03-31,G,,,
    B,M,2014-03-01,2014-03-31,G,,,
    S,M,2017-03-01,2017-03-31,A,B,,
    K,F,2020-03-01,2020-03-31,,S,,
    """
  entry = "the dam of G, recorded as K (animals.csv line 2)"
  stdout = """
    {overview(5)}Found 6 doubtful parents.

    Entries most likely to be wrong
      1. {entry}: explains 3 conflicts

    Ancestry loops
      1. G's dam is K, whose sire is S, whose dam is A, whose dam is G.
      2. B's dam is G, whose dam is K, whose sire is S, whose sire is B.

    G, born between 2010-03-01 and 2010-03-31 (animals.csv line 2)
      Dam K is excluded.
        - This makes the calf its own ancestor: see loop 1.
        - This makes the calf its own ancestor: see loop 2.
        - No day in the birth range falls in the dam's breeding life.
            K was born between 2020-03-01 and 2020-03-31 (animals.csv line 6), and was too young to calve before 2021-05-15.
        Most likely wrong: this entry.
        No other animal could fit.

    A, born between 2013-03-01 and 2013-03-31 (animals.csv line 3)
      Dam G is doubtful.
        - This makes the calf its own ancestor: see loop 1.
        Most likely wrong: {entry}.
        No other animal could fit.

    B, born between 2014-03-01 and 2014-03-31 (animals.csv line 4)
      Dam G is doubtful.
        - This makes the calf its own ancestor: see loop 2.
        Most likely wrong: {entry}.
        No other animal could fit.

    S, born between 2017-03-01 and 2017-03-31 (animals.csv line 5)
      Dam A is doubtful.
        - This makes the calf its own ancestor: see loop 1.
        Most likely wrong: {entry}.
        1 other animal could still fit:
          G
      Sire B is doubtful.
        - This makes the calf its own ancestor: see loop 2.
        Most likely wrong: {entry}.
        No other animal could fit.

    K, born between 2020-03-01 and 2020-03-31 (animals.csv line 6)
      Sire S is doubtful.
        - This makes the calf its own ancestor: see loop 1.
        - This makes the calf its own ancestor: see loop 2.
        Most likely wrong: {entry}.
        1 other animal could still fit:
          B

    """
  expect run_on(animals) == CommandResult { exit_code: 1, stdout }
}

// S sired K0 and K1 in North. K2 to K6 are recorded as his too, though their dams were in South.
fn run_with_bull_in_north(k1_born_to: Str) -> CommandResult {
  var cows = "", calves = "", movements = "S,2020-01-01,North\n"
  for at in 0..7 {
    year = if at < 3 { 2022 } else { 2023 }
    born_to: Text = if at == 1 { k1_born_to } else { "{year}-03-31" }
    cows += "D{at},F,,,,,,\n"
    calves += "K{at},F,{year}-03-01,{born_to},D{at},S,,\n"
    movements += "D{at},2020-01-01,{if at < 2 { "North" } else { "South" }}\n"
  }

  run_on("S,M,,,,,,\n{cows}{calves}", movements: movements)
}

// Takes the list of entries, and what's most likely wrong for each calf of 2023.
fn bull_in_north_report(blames: Str, later_mistake: Str) -> CommandResult {
  var stdout = """
    Read 15 animals: 0 with a replaced tag, 8 with movements and 0 with marker results.
    Found 5 doubtful parents.

    Entries most likely to be wrong
    {blames}
    """
  for at in 2..7 {
    (year, mistake) = if at == 2 { (2022, "this entry") } else { (2023, later_mistake) }
    stdout += """

      K{at}, born between {year}-03-01 and {year}-03-31 (animals.csv line {at + 10})
        Sire S is excluded.
          - S was never with the dam, D{at}, while he could have sired the calf: between {year - 1}-04-30 and {year - 1}-07-14.
              S was in North on or after 2020-01-01 (movements.csv line 2).
              D{at} was in South on or after 2020-01-01 (movements.csv line {at + 3}).
          Most likely wrong: {mistake}.
          No other animal could fit, with D{at} as the other parent.

      """
  }

  CommandResult { exit_code: 1, stdout }
}

fn sire_blamed(rank: Int, calf: Int) -> Text {
  "  {rank}. the sire of K{calf}, recorded as S (animals.csv line {calf + 10}): explains 1 conflict\n"
}

test "a forgotten move is blamed for the calves born after those that bear out the last" {
  move = "a move of S, which may have gone to South then or later (movements.csv line 2)"
  expect run_with_bull_in_north("2023-02-28")
    == bull_in_north_report("  1. {move}: explains 4 conflicts\n{sire_blamed(2, 2)}", move)
}

test "a calf that may be as late as the others still vouches for the bull's move" {
  blames = List.filled_by(5, at => sire_blamed(at + 1, at + 2)).join("")
  expect run_with_bull_in_north("2023-03-01") == bull_in_north_report(blames, "this entry")
}
