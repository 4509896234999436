// These tests run the real main on a simulated machine.
import server/scenarios { CommandResult, run_command }

const header = "tag,sex,born_from,born_to,dam,sire\n"

test "a herd with nothing wrong exits with 0" with scenarios {
  scenarios.run(main, autostart: false, files: [("herd/animals.csv", "{header}A,F,,,,\n")], () => {
    stdout = """
      Read 1 animal: 0 with a replaced tag, 0 with movements and 0 with marker results.
      No recorded parent conflicts with these records.

      """
    expect run_command("herd") == CommandResult { stdout }
  })
}

test "a doubtful parent is shown with its evidence, and exits with 1" with scenarios {
  animals = "{header}B1,M,,,,\nC,F,2024-03-01,2024-04-30,B1,\n"
  files = [("herd/animals.csv", animals.bytes), ("herd/tags.csv", "old_tag,new_tag\nB1,B2\n".bytes)]
  scenarios.run(main, autostart: false, files: files, () => {
    stdout = """
      Read 2 animals: 1 with a replaced tag, 0 with movements and 0 with marker results.
      Found 1 doubtful parent.

      Entries most likely to be wrong
        1. the dam of C, recorded as B2 (was B1) (animals.csv line 3): explains 1 conflict

      C, born between 2024-03-01 and 2024-04-30 (animals.csv line 3)
        Dam B2 (was B1) is excluded.
          - B2 is male (animals.csv line 2).
          Most likely wrong: this entry.
          No other animal could fit.

      """
    expect run_command("herd") == CommandResult { exit_code: 1, stdout }
  })
}

test "records that can't be read exit with 2" with scenarios {
  animals = "{header}A,,,,,\nB,\u{1b}[2J,,,,\n"
  scenarios.run(main, autostart: false, files: [("herd/animals.csv", animals)], () => {
    stderr = """
      pedigree: animals.csv line 2: sex is blank
      pedigree: animals.csv line 3: sex is "\u{fffd}[2J", and not F or M

      """
    expect run_command("herd") == CommandResult { exit_code: 2, stderr }
    expect run_command("other") == CommandResult {
      exit_code: 2,
      stderr: "pedigree: other/animals.csv: no such file or folder\n",
    }
  })
}

test "the breeding limits can be changed, but have to make sense" with scenarios {
  animals = "{header}D,F,2020-01-01,2020-01-01,,\nC,F,2021-06-01,2021-06-01,D,\n"
  scenarios.run(main, autostart: false, files: [("herd/animals.csv", animals)], () => {
    expect run_command("herd").exit_code == 0
    expect run_command("herd --breeding-age 365").exit_code == 1
    expect run_command("herd --breeding-age 0").exit_code == 2
    expect run_command("herd --min-gestation 306").stderr.contains("is above --max-gestation")
  })
}

test "a long list of animals is cut short, unless all are asked for" with scenarios {
  animals = "{header}C,F,,,,Lost\n" + List.filled_by(12, at => "S{at},M,,,,\n").join("")
  scenarios.run(main, autostart: false, files: [("herd/animals.csv", animals)], () => {
    expect run_command("herd").stdout.ends_with("S9\n      and 2 more, which --all lists\n")
    expect run_command("herd --all").stdout.ends_with("S10\n      S11\n")
  })
}

const example = embed "../example/"
const example_report: [u8] = embed "../test/example.out"

test "the example herd's whole report" with scenarios {
  scenarios.run(main, autostart: false, files: example, () => {
    expect run_command(".") == CommandResult { exit_code: 1, stdout: example_report.utf8_lossy() }
  })
}
