// These tests run the real main on a simulated machine, and cover its files, options and exit
// codes. Those in command/ use the same helpers, and cover the reports by subject.
import server/scenarios { CommandResult, run_command }
import ./days { day_text }

with scenarios

// Each run has a new machine, with just these files.
fn run_with_files(files: [(Str, [u8])], arguments: Str) -> CommandResult {
  var result = CommandResult {}
  scenarios.run(main, autostart: false, files: files, () => result = run_command(arguments))
  result
}

// Takes the rows of each file, without its header. A file that's none isn't there.
pub fn run_on(
  animals: Str,
  movements: Str? = none,
  markers: Str? = none,
  tags: Str? = none,
  events: Str? = none,
  options: Str = "",
) -> CommandResult {
  sheets: List<(Sheet, Str?)> = [
    (:animals, animals),
    (:movements, movements),
    (:markers, markers),
    (:tags, tags),
    (:events, events),
  ]
  files = sheets.filter_map(((sheet, rows)) => {
    ("herd/{sheet.file}", "{header_of(sheet)}\n{try rows}")
  })

  run_with_files(files.map(((path, text)) => (path[..], text.bytes)), "herd {options}")
}

table header_of(sheet: Sheet) -> Str {
  :animals   => "tag,sex,born_from,born_to,dam,sire,died,twin"
  :movements => "tag,date,paddock"
  :markers   => "tag,marker,allele1,allele2"
  :tags      => "old_tag,new_tag,date"
  :events    => "tag,date,event"
}

pub fn overview(count: Int) -> Text {
  "Read {count} animals: 0 with a replaced tag, 0 with movements and 0 with marker results.\n"
}

pub fn clean_report(animal_count: Int) -> CommandResult {
  stdout = "{overview(animal_count)}No recorded parent conflicts with these records.\n"
  CommandResult { stdout }
}

const example = embed "../example/"
const example_report: [u8] = embed "../test/example.out"

test "a herd with nothing wrong exits with 0" {
  stdout = """
    Read 1 animal: 0 with a replaced tag, 0 with movements and 0 with marker results.
    No recorded parent conflicts with these records.

    """
  expect run_on("A,F,,,,,,\n") == CommandResult { stdout }
}

test "a doubtful parent is shown with its evidence, and exits with 1" {
  animals = "B1,M,,,,,,\nC,F,2024-03-01,2024-04-30,B1,,,\n"
  stdout = """
    Read 2 animals: 1 with a replaced tag, 0 with movements and 0 with marker results.
    Found 1 doubtful parent.

    Entries most likely to be wrong
      1. the dam of C, recorded as B2 (was B1) (animals.csv line 3): explains 1 conflict

    C, born between 2024-03-01 and 2024-04-30 (animals.csv line 3)
      Dam B2 (was B1) is excluded.
        - B2 is male (animals.csv line 2).
        Most likely wrong: this entry.
        No other animal could fit.

    """
  expect run_on(animals, tags: "B1,B2,\n") == CommandResult { exit_code: 1, stdout }
}

test "records that can't be read exit with 2" {
  animals = "A,,,,,,,\nB,\u{1b}[2J,,,,,,\n"
  stderr = """
    pedigree: animals.csv line 2: sex is blank
    pedigree: animals.csv line 3: sex is "\u{fffd}[2J", and not F or M

    """
  expect run_on(animals) == CommandResult { exit_code: 2, stderr }
  expect run_with_files(example, "other") == CommandResult {
    exit_code: 2,
    stderr: "pedigree: other/animals.csv: no such file or folder\n",
  }
}

const bare_animals = "tag,sex,born_from,born_to,dam,sire\nD,F,,,,\nK,F,,,D,\n"

test "an optional column or file that's left out counts as one with nothing in it" {
  expect run_with_files([("herd/animals.csv", bare_animals)], "herd") == clean_report(2)
  expect run_on("D,F,,,,,,\nK,F,,,D,,,\n", movements: "", markers: "", tags: "") == clean_report(2)
}

test "a file that's there but can't be read is never taken for a missing one" {
  file = each("tags.csv", "movements.csv", "markers.csv", "events.csv")
  result = run_with_files([("herd/animals.csv", bare_animals), ("herd/{file}", [0xff])], "herd")
  expect result.exit_code == 2 and result.stdout == "" and result.stderr.contains(file)
}

test "the breeding limits can be changed, but have to make sense" {
  animals = "D,F,2020-01-01,2020-01-01,,,,\nC,F,2021-06-01,2021-06-01,D,,,\n"
  expect run_on(animals).exit_code == 0
  expect run_on(animals, options: "--breeding-age 365").exit_code == 1
  expect run_on(animals, options: "--breeding-age 0").exit_code == 2
  expect run_on(animals, options: "--min-gestation 306").stderr.contains("is above --max-gestation")
}

// Runs the command once with each of the option's values.
fn exit_codes(animals: Str, option: Str, values: [Int]) -> List<Int> {
  values.map(days => run_on(animals, options: "{option} {days}").exit_code)
}

test "each breeding limit holds to the day, whether it's lowered or raised" {
  days = each(100, 400)
  (start, end) = (day_text(0), day_text(days))
  dead_sire = "S,M,,,,,{start},\nC,F,{end},{end},,S,,"
  expect exit_codes(dead_sire, "--min-gestation 1 --max-gestation", [days - 1, days]) == [1, 0]

  calves = "D,F,,,,,,\nA,F,{start},{start},D,,,\nB,F,{end},{end},D,,,"
  expect exit_codes(calves, "--calving-gap", [days, days + 1]) == [0, 1]

  for parents in ["D,", ",S"] {
    young = "D,F,{start},{start},,,,\nS,M,{start},{start},,,,\nC,F,{end},{end},{parents},,"
    expect exit_codes(young, "--min-gestation 1 --breeding-age", [days - 1, days]) == [0, 1]

    option = "--breeding-age 1 --max-gestation 500 --min-gestation"
    expect exit_codes(young, option, [days - 1, days]) == [0, 1]
  }
}

test "a breeding limit is from 1 to 9,999 days" {
  option = each(
    "--max-gestation 9999 --min-gestation",
    "--min-gestation 1 --max-gestation",
    "--calving-gap",
    "--breeding-age",
    "--detection-age",
  )
  expect exit_codes("A,F,,,,,,", option, [0, 1, 9_999, 10_000]) == [2, 0, 0, 2]
}

test "a long list of animals is cut short, unless all are asked for" {
  animals = "C,F,,,,Lost,,\n" + List.filled_by(12, at => "S{at},M,,,,,,\n").join("")
  expect run_on(animals).stdout.ends_with("S9\n      and 2 more, which --all lists\n")
  expect run_on(animals, options: "--all").stdout.ends_with("S10\n      S11\n")
}

test "the example herd's whole report" {
  expect run_with_files(example, ".")
    == CommandResult { exit_code: 1, stdout: example_report.utf8_lossy() }
}

test "one animal can be looked up by any of its tags, doubtful or not" {
  stdout = """
    Read 12 animals: 1 with a replaced tag, 7 with movements and 6 with marker results.

    B17 (was B1), born between 2018-08-01 and 2018-10-31 (animals.csv line 2)
      Dam is not recorded.
        No other animal could fit.
      Sire is not recorded.
        1 other animal could still fit:
          B3: 2 markers agree

    """
  expect run_with_files(example, ". --animal b1") == CommandResult { stdout }
  expect run_with_files(example, ". --animal B17") == CommandResult { stdout }
  expect run_with_files(example, ". --animal B99")
    == CommandResult { exit_code: 2, stderr: "pedigree: no animal has the tag B99\n" }
}

test "one animal's report has just the entries and loops that concern it" {
  looped = run_with_files(example, ". --animal K5")
  expect looped.exit_code == 1 and looped.stdout.contains("1. D1's dam is K5, whose dam is D1.")
  expect looped.stdout.contains("1. the dam of D1") and not looped.stdout.contains("2. the")
  expect looped.stdout.contains("Sire B17 (was B1) is not in doubt.")
  expect not run_with_files(example, ". --animal K2").stdout.contains("Ancestry loops")
}
