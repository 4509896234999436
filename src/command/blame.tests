// Which entries the command names as most likely to be wrong.
import server/scenarios { CommandResult }
import ../helpers { alike }
import ../main { overview, run_on }

with scenarios

test "a bull's sex isn't blamed when as many calves have him as their sire" {
  var animals = "S,M,,,,,,\n", blames = "", sections = ""
  for at in 0..3 {
    (first, last) = ("{2019 + at}-03-01", "{2019 + at}-03-31")
    line = "(animals.csv line {at + 3})"
    animals += "C{at},M,{first},{last},S,,,\n"
    blames += "  {at + 1}. the dam of C{at}, recorded as S {line}: explains 1 conflict\n"
    sections += """

      C{at}, born between {first} and {last} {line}
        Dam S is excluded.
          - S is male (animals.csv line 2).
          Most likely wrong: this entry.
          No other animal could fit.

      """
  }

  for at in 3..6 { animals += "C{at},M,2019-03-01,2019-03-31,,S,,\n" }
  stdout = "{overview(7)}Found 3 doubtful parents.\n\n"
    + "Entries most likely to be wrong\n{blames}{sections}"
  expect run_on(animals) == CommandResult { exit_code: 1, stdout }
}

test "the blame that a pregnant test takes off a sex doesn't reach a dam who's in no doubt" {
  animals = """
    X,F,,,,,,
    B,M,,,,,,
    D,F,,,,,,
    C0,M,2019-03-01,2019-03-31,D,X,,
    C1,M,2020-03-01,2020-03-31,D,B,,
    C2,M,2021-03-01,2021-03-31,D,B,,
    Z0,M,2019-03-01,2019-03-31,,X,,
    Z1,M,2019-03-01,2019-03-31,,X,,
    Z2,M,2019-03-01,2019-03-31,,X,,
    """
  movements = "D,2000-01-01,North\nX,2000-01-01,South\nB,2000-01-01,South\n"
  markers = alike("X C0", "1", 2) + alike("B C1 C2", "1", 3)
  events = "X,2018-01-01,pregnant\n"
  stdout = """
    Read 9 animals: 0 with a replaced tag, 3 with movements and 5 with marker results.
    Read 1 yard record.

    Entries most likely to be wrong
      5. a move of D, which may have gone to South then or later (movements.csv line 2): explains 2 conflicts
         or, just as likely, a move of B, which may have gone to North then or later (movements.csv line 4)

    C1, born between 2020-03-01 and 2020-03-31 (animals.csv line 6)
      Dam D is not in doubt.
        1 other animal could still fit, with B as the other parent:
          X: 2 markers agree, in the same paddock
      Sire B is excluded.
        - B was never with the dam, D, while he could have sired the calf: between 2019-05-01 and 2019-07-15.
            B was in South on or after 2000-01-01 (movements.csv line 4).
            D was in North on or after 2000-01-01 (movements.csv line 2).
        Most likely wrong: one of those at no. 5 above.
        No other animal could fit, with D as the other parent.

    """
  expect run_on(animals, movements, markers, events: events, options: "--animal C1")
    == CommandResult { exit_code: 1, stdout }
}

test "an impossible dam that makes two loops is blamed alone" {
  animals = """
    G,F,2010-03-01,2010-03-31,K,,,
    A,F,2013-03-01,2013-03-31,G,,,
    B,M,2014-03-01,2014-03-31,G,,,
    S,M,2017-03-01,2017-03-31,A,B,,
    K,F,2020-03-01,2020-03-31,,S,,
    """
  entry = "the dam of G, recorded as K (animals.csv line 2)"
  stdout = """
    {overview(5)}Found 6 doubtful parents.

    Entries most likely to be wrong
      1. {entry}: explains 3 conflicts

    Ancestry loops
      1. G's dam is K, whose sire is S, whose dam is A, whose dam is G.
      2. B's dam is G, whose dam is K, whose sire is S, whose sire is B.

    G, born between 2010-03-01 and 2010-03-31 (animals.csv line 2)
      Dam K is excluded.
        - This makes the calf its own ancestor: see loop 1.
        - This makes the calf its own ancestor: see loop 2.
        - No day in the birth range falls in the dam's breeding life.
            K was born between 2020-03-01 and 2020-03-31 (animals.csv line 6), and was too young to calve before 2021-05-15.
        Most likely wrong: this entry.
        No other animal could fit.

    A, born between 2013-03-01 and 2013-03-31 (animals.csv line 3)
      Dam G is doubtful.
        - This makes the calf its own ancestor: see loop 1.
        Most likely wrong: {entry}.
        No other animal could fit.

    B, born between 2014-03-01 and 2014-03-31 (animals.csv line 4)
      Dam G is doubtful.
        - This makes the calf its own ancestor: see loop 2.
        Most likely wrong: {entry}.
        No other animal could fit.

    S, born between 2017-03-01 and 2017-03-31 (animals.csv line 5)
      Dam A is doubtful.
        - This makes the calf its own ancestor: see loop 1.
        Most likely wrong: {entry}.
        1 other animal could still fit:
          G
      Sire B is doubtful.
        - This makes the calf its own ancestor: see loop 2.
        Most likely wrong: {entry}.
        No other animal could fit.

    K, born between 2020-03-01 and 2020-03-31 (animals.csv line 6)
      Sire S is doubtful.
        - This makes the calf its own ancestor: see loop 1.
        - This makes the calf its own ancestor: see loop 2.
        Most likely wrong: {entry}.
        1 other animal could still fit:
          B

    """
  expect run_on(animals) == CommandResult { exit_code: 1, stdout }
}

test "one needless entry leaves a tie" {
  animals = """
    D,F,,,,,,
    S,M,,,,,2020-01-01,
    A,F,2024-01-01,2024-01-01,D,S,,
    B,F,2024-03-01,2024-03-01,D,,,
    C,F,2024-05-01,2024-05-01,D,,,
    """
  markers = alike("S A", "1")
  stdout = """
    Read 5 animals: 0 with a replaced tag, 0 with movements and 2 with marker results.
    Found 4 doubtful parents.

    Entries most likely to be wrong
      1. the birth range of A (animals.csv line 4): explains 5 conflicts
      2. the dam of B, recorded as D (animals.csv line 5): explains 2 conflicts
         or, just as likely, the dam of C, recorded as D (animals.csv line 6)

    A, born on 2024-01-01 (animals.csv line 4)
      Dam D is doubtful.
        - No day in the birth range is 280 days clear of her other calves.
            B was born on 2024-03-01 (animals.csv line 5).
        - No day in the birth range is 280 days clear of her other calves.
            C was born on 2024-05-01 (animals.csv line 6).
        Most likely wrong: the birth range of A (animals.csv line 4).
        No other animal could fit.
      Sire S is excluded.
        - The calf was conceived between 2023-03-02 and 2023-04-16, outside the sire's breeding life.
            S died on 2020-01-01 (animals.csv line 3).
        Most likely wrong: the birth range of A (animals.csv line 4).
        No other animal could fit.

    B, born on 2024-03-01 (animals.csv line 5)
      Dam D is excluded.
        - No day in the birth range is 280 days clear of her other calves.
            A was born on 2024-01-01 (animals.csv line 4).
        - No day in the birth range is 280 days clear of her other calves.
            C was born on 2024-05-01 (animals.csv line 6).
        Most likely wrong: the birth range of A (animals.csv line 4).
        Most likely wrong: one of those at no. 2 above.
        No other animal could fit.

    C, born on 2024-05-01 (animals.csv line 6)
      Dam D is excluded.
        - No day in the birth range is 280 days clear of her other calves.
            A was born on 2024-01-01 (animals.csv line 4).
        - No day in the birth range is 280 days clear of her other calves.
            B was born on 2024-03-01 (animals.csv line 5).
        Most likely wrong: the birth range of A (animals.csv line 4).
        Most likely wrong: one of those at no. 2 above.
        No other animal could fit.

    """
  expect run_on(animals, markers: markers) == CommandResult { exit_code: 1, stdout }
}

// S sired K0 and K1 in North. K2 to K6 are recorded as his too, though their dams were in South.
fn run_with_bull_in_north(k1_born_to: Str) -> CommandResult {
  var cows = "", calves = "", movements = "S,2020-01-01,North\n"
  for at in 0..7 {
    year = if at < 3 { 2022 } else { 2023 }
    born_to: Text = if at == 1 { k1_born_to } else { "{year}-03-31" }
    cows += "D{at},F,,,,,,\n"
    calves += "K{at},F,{year}-03-01,{born_to},D{at},S,,\n"
    movements += "D{at},2020-01-01,{if at < 2 { "North" } else { "South" }}\n"
  }

  run_on("S,M,,,,,,\n{cows}{calves}", movements: movements)
}

// Takes the list of entries, and what's most likely wrong for each calf of 2023.
fn bull_in_north_report(blames: Str, later_mistake: Str) -> CommandResult {
  var stdout = """
    Read 15 animals: 0 with a replaced tag, 8 with movements and 0 with marker results.
    Found 5 doubtful parents.

    Entries most likely to be wrong
    {blames}
    """
  for at in 2..7 {
    (year, mistake) = if at == 2 { (2022, "this entry") } else { (2023, later_mistake) }
    stdout += """

      K{at}, born between {year}-03-01 and {year}-03-31 (animals.csv line {at + 10})
        Sire S is excluded.
          - S was never with the dam, D{at}, while he could have sired the calf: between {year - 1}-04-30 and {year - 1}-07-14.
              S was in North on or after 2020-01-01 (movements.csv line 2).
              D{at} was in South on or after 2020-01-01 (movements.csv line {at + 3}).
          Most likely wrong: {mistake}.
          No other animal could fit, with D{at} as the other parent.

      """
  }

  CommandResult { exit_code: 1, stdout }
}

fn sire_blamed(rank: Int, calf: Int) -> Text {
  "  {rank}. the sire of K{calf}, recorded as S (animals.csv line {calf + 10}): explains 1 conflict\n"
}

test "a forgotten move is blamed for the calves born after those that bear out the last" {
  move = "a move of S, which may have gone to South then or later (movements.csv line 2)"
  expect run_with_bull_in_north("2023-02-28")
    == bull_in_north_report("  1. {move}: explains 4 conflicts\n{sire_blamed(2, 2)}", move)
}

test "a calf that may be as late as the others still vouches for the bull's move" {
  blames = List.filled_by(5, at => sire_blamed(at + 1, at + 2)).join("")
  expect run_with_bull_in_north("2023-03-01") == bull_in_north_report(blames, "this entry")
}

test "a move that's blamed in spite of a calf that bears it out explains the later calves too" {
  var cows = "", calves = "", movements = "S,2020-01-01,North\n"
  for at in 0..=10 {
    year = if at < 9 { 2022 } else { 2023 }
    cows += "D{at},F,,,,,,\n"
    calves += "K{at},F,{year}-03-01,{year}-03-31,D{at},S,,\n"
    movements += "D{at},2020-01-01,{if at == 0 { "North" } else { "South" }}\n"
  }

  animals = "S,M,,,,,,\n{cows}{calves}"
  stdout = """
    Read 23 animals: 0 with a replaced tag, 12 with movements and 0 with marker results.

    Entries most likely to be wrong
      1. a move of S, which may have gone to South then or later (movements.csv line 2): explains 10 conflicts

    K10, born between 2023-03-01 and 2023-03-31 (animals.csv line 24)
      Dam D10 is not in doubt.
        1 other animal could still fit, with S as the other parent:
          D0: in the same paddock
      Sire S is excluded.
        - S was never with the dam, D10, while he could have sired the calf: between 2022-04-30 and 2022-07-14.
            S was in North on or after 2020-01-01 (movements.csv line 2).
            D10 was in South on or after 2020-01-01 (movements.csv line 13).
        Most likely wrong: a move of S, which may have gone to South then or later (movements.csv line 2).
        No other animal could fit, with D10 as the other parent.

    """
  expect run_on(animals, movements, options: "--animal K10")
    == CommandResult { exit_code: 1, stdout }
}
