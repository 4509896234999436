// What the command says of a sire who was never with a dam that can't be right.
import server/scenarios { CommandResult }
import ../main { run_on }

with scenarios

// Calves C0 to C4 of a bull S, born each March from 2019, whose dam 417 was copied as 471.
fn calves_of_471() -> Text {
  List.filled_by(5, at => "C{at},F,{2019 + at}-03-01,{2019 + at}-03-31,471,S,,\n").join("")
}

test "a sire who was never with a dam that had died is only doubtful" {
  movements = "471,2010-01-01,River\n417,2015-01-01,North\nS,2010-01-01,North\n"
  animals = "471,F,,,,,2012-01-01,\n417,F,,,,,,\nS,M,,,,,,\n{calves_of_471()}"
  stdout = """
    Read 8 animals: 0 with a replaced tag, 3 with movements and 0 with marker results.

    Entries most likely to be wrong
      1. the date of death of 471 (animals.csv line 2): explains 5 conflicts
      2. a move of S, which may have gone to River then or later (movements.csv line 4): explains 5 conflicts
         or, just as likely, a move of 471, which may have gone to North then or later (movements.csv line 2)

    C0, born between 2019-03-01 and 2019-03-31 (animals.csv line 5)
      Dam 471 is excluded.
        - No day in the birth range falls in the dam's breeding life.
            471 died on 2012-01-01 (animals.csv line 2).
        Most likely wrong: the date of death of 471 (animals.csv line 2).
        1 other animal could still fit, with S as the other parent:
          417: in the same paddock
      Sire S is doubtful.
        - S was never with the dam, 471, while he could have sired the calf: between 2018-04-30 and 2018-07-14.
            S was in North on or after 2010-01-01 (movements.csv line 4).
            471 was in River on or after 2010-01-01 (movements.csv line 2).
        Most likely wrong: one of those at no. 2 above.
        No other animal could fit.

    """
  expect run_on(animals, movements, options: "--animal C0")
    == CommandResult { exit_code: 1, stdout }
}

fn run_with_steer_as_dam() -> CommandResult {
  movements = "471,2015-01-01,Steers\n417,2015-01-01,North\nS,2015-01-01,North\n"
  animals = "471,M,,,,,,\n417,F,,,,,,\nS,M,,,,,,\n{calves_of_471()}"
  run_on(animals, movements, events: "471,2015-01-01,castrated\n")
}

test "a sire who was never with a dam that's a steer is only doubtful" {
  stdout = run_with_steer_as_dam().stdout
  expect stdout.count("Dam 471 is excluded.") == 5 and stdout.count("Sire S is doubtful.") == 5
}

test "no move is blamed for what the dam entries explain anyway" {
  var blames = "", sections = ""
  for at, (heifers, conceived) in [
    ("", "2018-04-30 and 2018-07-14"),
    ("", "2019-05-01 and 2019-07-15"),
    ("C0", "2020-04-30 and 2020-07-14"),
    ("C0 C1", "2021-04-30 and 2021-07-14"),
    ("C0 C1 C2", "2022-04-30 and 2022-07-14"),
  ] {
    entry = "the dam of C{at}, recorded as 471 (animals.csv line {at + 5})"
    others = heifers.words().map(tag => "\n      {tag}")
    blames += "  {at + 1}. {entry}: explains 2 conflicts\n"
    sections += """

      C{at}, born between {2019 + at}-03-01 and {2019 + at}-03-31 (animals.csv line {at + 5})
        Dam 471 is excluded.
          - 471 is male (animals.csv line 2).
          Most likely wrong: this entry.
          {(1 + others.size).with_noun("other animal")} could still fit, with S as the other parent:
            417: in the same paddock{others.join("")}
        Sire S is doubtful.
          - S was never with the dam, 471, while he could have sired the calf: between {conceived}.
              S was in North on or after 2015-01-01 (movements.csv line 4).
              471 was in Steers on or after 2015-01-01 (movements.csv line 2).
          Most likely wrong: {entry}.
          No other animal could fit.

      """
  }

  stdout = """
    Read 8 animals: 0 with a replaced tag, 3 with movements and 0 with marker results.
    Read 1 yard record.
    Found 10 doubtful parents.

    Entries most likely to be wrong
    {blames}{sections}
    """
  expect run_with_steer_as_dam() == CommandResult { exit_code: 1, stdout }
}
