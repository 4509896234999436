// What the command makes of replaced tags.
import server/scenarios { CommandResult }
import ../main { run_on }

with scenarios

fn dated_before_birth(change_line: Int, animal_line: Int) -> CommandResult {
  message = "this is dated before the animal on line {animal_line} of animals.csv was born"
  CommandResult { exit_code: 2, stderr: "pedigree: tags.csv line {change_line}: {message}\n" }
}

test "a heifer doesn't take on the changes of an older cow who wore her tag" {
  animals = """
    S,M,2018-09-01,2018-10-31,,,,
    101,F,2020-09-01,2020-10-31,,,,
    K,F,2023-09-01,2023-10-31,101,S,,
    """
  expect run_on(animals, tags: "101,550,2012-05-01\n") == dated_before_birth(2, 3)
}

test "a change before the birth is refused, even if she's listed under a later tag" {
  expect run_on("C3,F,2020-09-01,2020-10-31,,,,\n", tags: "C2,C3,2022-01-01\nC1,C2,2020-08-31\n")
    == dated_before_birth(3, 2)
}

test "a change on born_from, a blank date and a move before the birth are accepted" {
  animals = "A1,F,2020-09-01,2020-10-31,,,,\nB1,F,2020-09-01,2020-10-31,,,,\nC1,F,,2020-10-31,,,,\n"
  tags = "A1,A2,2020-09-01\nB1,B2,\nC1,C2,2012-05-01\n"
  stdout = """
    Read 3 animals: 3 with a replaced tag, 1 with movements and 0 with marker results.
    No recorded parent conflicts with these records.

    """
  expect run_on(animals, "A2,2000-01-01,North\n", tags: tags) == CommandResult { stdout }
}

test "a cow who once wore 00 is still in doubt for calves under her two tags" {
  animals = "D,F,,,?,?,,\nA,M,2023-01-01,2023-01-01,D,?,,\nB,M,2023-04-01,2023-04-01,00,?,,\n"
  result = run_on(animals, tags: "00,D,\n")
  expect result.exit_code == 1 and result == run_on(animals.replace(",00,", ",D,"), tags: "00,D,\n")
}
