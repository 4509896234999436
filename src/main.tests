// These tests run the real main on a simulated machine.
import server/scenarios { CommandResult, run_command }

const header = "tag,sex,born_from,born_to,dam,sire\n"

test "a herd with nothing wrong exits with 0" with scenarios {
  scenarios.run(main, autostart: false, files: [("herd/animals.csv", "{header}A,F,,,,\n")], () => {
    expect run_command("herd") == CommandResult { stdout: "Read 1 animal.\n" }
  })
}

test "records that can't be read exit with 2" with scenarios {
  animals = "{header}A,,,,,\nB,\u{1b}[2J,,,,\n"
  scenarios.run(main, autostart: false, files: [("herd/animals.csv", animals)], () => {
    stderr = """
      pedigree: animals.csv line 2: sex is blank
      pedigree: animals.csv line 3: sex is "\u{fffd}[2J", and not F or M

      """
    expect run_command("herd") == CommandResult { exit_code: 2, stderr }
    expect run_command("other") == CommandResult {
      exit_code: 2,
      stderr: "pedigree: other/animals.csv: no such file or folder\n",
    }
  })
}
