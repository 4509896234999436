// These tests run the real main on a simulated machine.
import server/scenarios { CommandResult, run_command }
import ./days { day_text }

// Each run has a new machine, with just these files.
fn run_with_files(files: [(Str, [u8])], arguments: Str) -> CommandResult {
  var result = CommandResult {}
  scenarios.run(main, autostart: false, files: files, () => result = run_command(arguments))
  result
}

// Takes the rows of each file, without its header. A file that's none isn't there.
pub fn run_on(
  animals: Str,
  movements: Str? = none,
  markers: Str? = none,
  tags: Str? = none,
  events: Str? = none,
  options: Str = "",
) -> CommandResult {
  sheets: List<(Sheet, Str?)> = [
    (:animals, animals),
    (:movements, movements),
    (:markers, markers),
    (:tags, tags),
    (:events, events),
  ]
  files = sheets.filter_map(((sheet, rows)) => {
    ("herd/{sheet.file}", "{header_of(sheet)}\n{try rows}")
  })

  run_with_files(files.map(((path, text)) => (path[..], text.bytes)), "herd {options}")
}

table header_of(sheet: Sheet) -> Str {
  :animals   => "tag,sex,born_from,born_to,dam,sire,died,twin"
  :movements => "tag,date,paddock"
  :markers   => "tag,marker,allele1,allele2"
  :tags      => "old_tag,new_tag,date"
  :events    => "tag,date,event"
}

test "a herd with nothing wrong exits with 0" with scenarios {
  stdout = """
    Read 1 animal: 0 with a replaced tag, 0 with movements and 0 with marker results.
    No recorded parent conflicts with these records.

    """
  expect run_on("A,F,,,,,,\n") == CommandResult { stdout }
}

test "a doubtful parent is shown with its evidence, and exits with 1" with scenarios {
  animals = "B1,M,,,,,,\nC,F,2024-03-01,2024-04-30,B1,,,\n"
  stdout = """
    Read 2 animals: 1 with a replaced tag, 0 with movements and 0 with marker results.
    Found 1 doubtful parent.

    Entries most likely to be wrong
      1. the dam of C, recorded as B2 (was B1) (animals.csv line 3): explains 1 conflict

    C, born between 2024-03-01 and 2024-04-30 (animals.csv line 3)
      Dam B2 (was B1) is excluded.
        - B2 is male (animals.csv line 2).
        Most likely wrong: this entry.
        No other animal could fit.

    """
  expect run_on(animals, tags: "B1,B2,\n") == CommandResult { exit_code: 1, stdout }
}

test "records that can't be read exit with 2" with scenarios {
  animals = "A,,,,,,,\nB,\u{1b}[2J,,,,,,\n"
  stderr = """
    pedigree: animals.csv line 2: sex is blank
    pedigree: animals.csv line 3: sex is "\u{fffd}[2J", and not F or M

    """
  expect run_on(animals) == CommandResult { exit_code: 2, stderr }
  expect run_with_files(example, "other") == CommandResult {
    exit_code: 2,
    stderr: "pedigree: other/animals.csv: no such file or folder\n",
  }
}

const bare_animals = "tag,sex,born_from,born_to,dam,sire\nD,F,,,,\nK,F,,,D,\n"

test "an optional column or file that's left out counts as one with nothing in it" with scenarios {
  expect run_with_files([("herd/animals.csv", bare_animals)], "herd") == clean_report(2)
  expect run_on("D,F,,,,,,\nK,F,,,D,,,\n", movements: "", markers: "", tags: "") == clean_report(2)
}

test "a file that's there but can't be read is never taken for a missing one" with scenarios {
  file = each("tags.csv", "movements.csv", "markers.csv", "events.csv")
  result = run_with_files([("herd/animals.csv", bare_animals), ("herd/{file}", [0xff])], "herd")
  expect result.exit_code == 2 and result.stdout == "" and result.stderr.contains(file)
}

test "the breeding limits can be changed, but have to make sense" with scenarios {
  animals = "D,F,2020-01-01,2020-01-01,,,,\nC,F,2021-06-01,2021-06-01,D,,,\n"
  expect run_on(animals).exit_code == 0
  expect run_on(animals, options: "--breeding-age 365").exit_code == 1
  expect run_on(animals, options: "--breeding-age 0").exit_code == 2
  expect run_on(animals, options: "--min-gestation 306").stderr.contains("is above --max-gestation")
}

// Runs the command once with each of the option's values.
fn exit_codes(animals: Str, option: Str, values: [Int]) -> List<Int> {
  values.map(days => run_on(animals, options: "{option} {days}").exit_code)
}

test "each breeding limit holds to the day, whether it's lowered or raised" with scenarios {
  days = each(100, 400)
  (start, end) = (day_text(0), day_text(days))
  dead_sire = "S,M,,,,,{start},\nC,F,{end},{end},,S,,"
  expect exit_codes(dead_sire, "--min-gestation 1 --max-gestation", [days - 1, days]) == [1, 0]

  calves = "D,F,,,,,,\nA,F,{start},{start},D,,,\nB,F,{end},{end},D,,,"
  expect exit_codes(calves, "--calving-gap", [days, days + 1]) == [0, 1]

  for parents in ["D,", ",S"] {
    young = "D,F,{start},{start},,,,\nS,M,{start},{start},,,,\nC,F,{end},{end},{parents},,"
    expect exit_codes(young, "--min-gestation 1 --breeding-age", [days - 1, days]) == [0, 1]

    option = "--breeding-age 1 --max-gestation 500 --min-gestation"
    expect exit_codes(young, option, [days - 1, days]) == [0, 1]
  }
}

test "a breeding limit is from 1 to 9,999 days" with scenarios {
  option = each(
    "--max-gestation 9999 --min-gestation",
    "--min-gestation 1 --max-gestation",
    "--calving-gap",
    "--breeding-age",
    "--detection-age",
  )
  expect exit_codes("A,F,,,,,,", option, [0, 1, 9_999, 10_000]) == [2, 0, 0, 2]
}

test "a long list of animals is cut short, unless all are asked for" with scenarios {
  animals = "C,F,,,,Lost,,\n" + List.filled_by(12, at => "S{at},M,,,,,,\n").join("")
  expect run_on(animals).stdout.ends_with("S9\n      and 2 more, which --all lists\n")
  expect run_on(animals, options: "--all").stdout.ends_with("S10\n      S11\n")
}

const example = embed "../example/"
const example_report: [u8] = embed "../test/example.out"

test "the example herd's whole report" with scenarios {
  expect run_with_files(example, ".")
    == CommandResult { exit_code: 1, stdout: example_report.utf8_lossy() }
}

test "one animal can be looked up by any of its tags, doubtful or not" with scenarios {
  stdout = """
    Read 12 animals: 1 with a replaced tag, 7 with movements and 6 with marker results.

    B17 (was B1), born between 2018-08-01 and 2018-10-31 (animals.csv line 2)
      Dam is not recorded.
        No other animal could fit.
      Sire is not recorded.
        1 other animal could still fit:
          B3: 2 markers agree

    """
  expect run_with_files(example, ". --animal b1") == CommandResult { stdout }
  expect run_with_files(example, ". --animal B17") == CommandResult { stdout }
  expect run_with_files(example, ". --animal B99")
    == CommandResult { exit_code: 2, stderr: "pedigree: no animal has the tag B99\n" }
}

test "one animal's report has just the entries and loops that concern it" with scenarios {
  looped = run_with_files(example, ". --animal K5")
  expect looped.exit_code == 1 and looped.stdout.contains("1. D1's dam is K5, whose dam is D1.")
  expect looped.stdout.contains("1. the dam of D1") and not looped.stdout.contains("2. the")
  expect looped.stdout.contains("Sire B17 (was B1) is not in doubt.")
  expect not run_with_files(example, ". --animal K2").stdout.contains("Ancestry loops")
}

const cow = "D,F,2015-01-01,2015-12-31,,,,\n"

fn overview(count: Int) -> Text {
  "Read {count} animals: 0 with a replaced tag, 0 with movements and 0 with marker results.\n"
}

// Takes each calf's tag and birth range. They're D's, and begin on line 3.
fn crowded_report(animal_count: Int, calves: [(Str, Str)], dam_dates: [Str] = []) -> CommandResult {
  var blames = "", dates = "", sections = ""
  for at, (tag, born) in calves {
    entry = "the dam of {tag}, recorded as D (animals.csv line {at + 3})"
    blames += if at == 0 {
      "  1. {entry}: explains 1 conflict\n"
    } else {
      "     or, just as likely, {entry}\n"
    }

    dates += "        {tag} was born {born} (animals.csv line {at + 3}).\n"
  }

  for line in dam_dates { dates += "        {line}\n" }
  for at, (tag, born) in calves {
    sections += "\n{tag}, born {born} (animals.csv line {at + 3})\n  Dam D is doubtful.\n"
      + "    - These {calves.size} calves of hers can't all be 280 days apart.\n{dates}"
      + "    Most likely wrong: one of those at no. 1 above.\n    No other animal could fit.\n"
  }

  stdout = "{overview(animal_count)}Found {calves.size} doubtful parents.\n\n"
    + "Entries most likely to be wrong\n{blames}{sections}"
  CommandResult { exit_code: 1, stdout }
}

fn clean_report(animal_count: Int) -> CommandResult {
  stdout = "{overview(animal_count)}No recorded parent conflicts with these records.\n"
  CommandResult { stdout }
}

fn three_calves(born_to: Str) -> Text {
  "ABC".char_list().map(tag => "{tag},M,2023-01-01,{born_to},D,,,no\n").join("")
}

test "three calves in one year are in doubt, and one from another year isn't" with scenarios {
  born = "between 2023-01-01 and 2023-12-31"
  expect run_on("{cow}{three_calves("2023-12-31")}E,M,2020-01-01,2020-12-31,D,,,no\n")
    == crowded_report(5, [("A", born), ("B", born), ("C", born)])
}

test "three calvings need 560 days, and no more" with scenarios {
  expect run_on(cow + three_calves("2024-07-14")) == clean_report(4)

  born = "between 2023-01-01 and 2024-07-13"
  expect run_on(cow + three_calves("2024-07-13"))
    == crowded_report(4, [("A", born), ("B", born), ("C", born)])
}

test "the calf whose range begins first may be born last" with scenarios {
  expect run_on(
    cow + """
      A,M,2022-01-01,2023-12-31,D,,,no
      B,M,2022-03-01,2022-03-01,D,,,no
      C,M,2022-12-06,2022-12-31,D,,,no
      """
  ) == clean_report(4)
}

test "marked twins may share a calving" with scenarios {
  expect run_on(
    cow + """
      A,M,2023-01-01,2023-12-31,D,,,yes
      B,M,2023-01-01,2023-12-31,D,,,yes
      C,M,2023-01-01,2023-12-31,D,,,no
      """
  ) == clean_report(4)
}

test "a chain of near misses is one conflict" with scenarios {
  expect run_on(
    cow + """
      A,M,2021-01-01,2021-01-01,D,,,no
      B,M,2021-08-01,2021-12-01,D,,,no
      C,M,2022-04-01,2022-08-01,D,,,no
      E,M,2023-02-15,2023-02-15,D,,,no
      """
  )
    == crowded_report(5, [
      ("A", "on 2021-01-01"),
      ("B", "between 2021-08-01 and 2021-12-01"),
      ("C", "between 2022-04-01 and 2022-08-01"),
      ("E", "on 2023-02-15"),
    ])
}

test "a cow with two calves that year could only have a third as a twin" with scenarios {
  rows = """
    G,F,2015-01-01,2015-12-31,,,,
    A,M,2023-01-01,2023-12-31,D,,,
    B,M,2023-01-01,2023-12-31,D,,,
    X,M,2023-01-01,2023-12-31,,,,
    """
  stdout = """
    {overview(5)}
    X, born between 2023-01-01 and 2023-12-31 (animals.csv line 6)
      Dam is not recorded.
        2 other animals could still fit:
          G
          D: only if the calf is a twin
      Sire is not recorded.
        No other animal could fit.

    """
  expect run_on(cow + rows, options: "--animal X") == CommandResult { stdout }
}

fn sired_by_s(tags: Str) -> Text {
  tags.words().map(tag => "{tag},F,2023-09-01,2023-10-31,,S,,\n").join("")
}

test "a number is one copy however it's written, in one animal or two" with scenarios {
  markers = """
    S,BM1824,178,182
    K,BM1824,178.0,188.0
    L,BM1824,0182,190
    S,BM1824,182.00,178.0
    """
  stdout = """
    Read 3 animals: 0 with a replaced tag, 0 with movements and 3 with marker results.
    No recorded parent conflicts with these records.

    """
  expect run_on("S,M,,,,,,\n{sired_by_s("K L")}", markers: markers) == CommandResult { stdout }
}

test "a copy that's zero or negative wasn't read" with scenarios {
  markers = "S,BM1824,178,182\nK,BM1824,000,000\nL,BM1824,-9,-9\nN,BM1824,190,0.0\n"
  stdout = """
    Read 4 animals: 0 with a replaced tag, 0 with movements and 2 with marker results.
    No recorded parent conflicts with these records.

    """
  expect run_on("S,M,,,,,,\n{sired_by_s("K L N")}", markers: markers) == CommandResult { stdout }
}

test "numbers that differ still exclude, and each is shown as it's first spelled" with scenarios {
  animals = "S,M,,,,,,\nU,M,,,,,,\nV,M,,,,,,\nW,M,,,,,,\n{sired_by_s("K")}"
  markers = """
    S,BM1824,178,182
    U,BM1824,180,-1
    V,BM1824,178.1,180
    W,BM1824,19,1900
    K,BM1824,178.10,190.0
    """
  stdout = """
    Read 5 animals: 0 with a replaced tag, 0 with movements and 5 with marker results.
    Found 1 doubtful parent.

    Entries most likely to be wrong
      1. the sire of K, recorded as S (animals.csv line 6): explains 1 conflict

    K, born between 2023-09-01 and 2023-10-31 (animals.csv line 6)
      Sire S is excluded.
        - At 1 marker, the calf has no copy that could have come from this parent.
            BM1824: K has 178.1/190.0 (markers.csv line 6), S has 178/182 (markers.csv line 2).
        Most likely wrong: this entry.
        2 other animals could still fit:
          V: 1 marker agrees
          U

    """
  expect run_on(animals, markers: markers) == CommandResult { exit_code: 1, stdout }
}

fn dated_before_birth(change_line: Int, animal_line: Int) -> CommandResult {
  message = "this is dated before the animal on line {animal_line} of animals.csv was born"
  CommandResult { exit_code: 2, stderr: "pedigree: tags.csv line {change_line}: {message}\n" }
}

test "a heifer doesn't take on the changes of an older cow who wore her tag" with scenarios {
  animals = """
    S,M,2018-09-01,2018-10-31,,,,
    101,F,2020-09-01,2020-10-31,,,,
    K,F,2023-09-01,2023-10-31,101,S,,
    """
  expect run_on(animals, tags: "101,550,2012-05-01\n") == dated_before_birth(2, 3)
}

test "a change before the birth is refused, even if she's listed under a later tag" with scenarios {
  expect run_on("C3,F,2020-09-01,2020-10-31,,,,\n", tags: "C2,C3,2022-01-01\nC1,C2,2020-08-31\n")
    == dated_before_birth(3, 2)
}

test "a change on born_from, a blank date and a move before the birth are accepted" with scenarios {
  animals = "A1,F,2020-09-01,2020-10-31,,,,\nB1,F,2020-09-01,2020-10-31,,,,\nC1,F,,2020-10-31,,,,\n"
  tags = "A1,A2,2020-09-01\nB1,B2,\nC1,C2,2012-05-01\n"
  stdout = """
    Read 3 animals: 3 with a replaced tag, 1 with movements and 0 with marker results.
    No recorded parent conflicts with these records.

    """
  expect run_on(animals, "A2,2000-01-01,North\n", tags: tags) == CommandResult { stdout }
}

test "a crowded group's evidence shows that the dam was too young for part of it" with scenarios {
  animals = """
    D,F,2021-06-01,2021-06-01,,,,
    A,M,2022-01-01,2022-12-31,D,,,
    B,M,2022-01-01,2022-12-31,D,,,
    """
  born = "between 2022-01-01 and 2022-12-31"
  expect run_on(animals) == crowded_report(
    3,
    [("A", born), ("B", born)],
    [
      "D was born on 2021-06-01 (animals.csv line 2), and was too young to calve before 2022-08-15.",
    ],
  )
}

test "a crowded group's evidence shows the dam's birth and her death, once each" with scenarios {
  animals = """
    D,F,2020-06-01,2020-06-30,,,2022-12-31,
    A,M,2021-01-01,2023-12-31,D,,,
    B,M,2021-01-01,2023-12-31,D,,,
    C,M,2021-01-01,2023-12-31,D,,,
    """
  born = "between 2021-01-01 and 2023-12-31"
  expect run_on(animals) == crowded_report(
    4,
    [("A", born), ("B", born), ("C", born)],
    [
      "D was born between 2020-06-01 and 2020-06-30 (animals.csv line 2), and was too young to calve before 2021-08-15.",
      "D died on 2022-12-31 (animals.csv line 2).",
    ],
  )
}

fn adults(sex: Str, tags: Str) -> Text {
  tags.words().map(tag => "{tag},{sex},2019-01-01,2019-03-01,,,,\n").join("")
}

test "the second line counts the yard records, with repeats but not blank lines" with scenarios {
  (count, words) = each((0, "0 yard records"), (1, "1 yard record"), (1000, "1,000 yard records"))
  events = "D,2023-04-14,empty\n\n".repeat(count)
  for options in ["", "--animal D"] {
    expect run_on(adults("F", "D"), events: events, options: options).stdout.lines()[1]
      == "Read {words}."
  }
}

test "a cow can't be empty and pregnant on one day" with scenarios {
  stderr = "pedigree: events.csv line 3: D tested empty on the same date on line 2\n"
  expect run_on(adults("F", "D"), events: "D,2023-04-14,empty\nD,2023-04-14,pregnant\n")
    == CommandResult { exit_code: 2, stderr }
}

const after_castration = """
    Sire S is excluded.
      - The calf was conceived between 2022-10-31 and 2023-02-13, outside the sire's breeding life.
          S was castrated on 2022-10-30 (events.csv line 2).

  """

test "a steer may sire a calf until the day of his castration, if that's recorded" with scenarios {
  animals = "{adults("steer", "S U V W")}K,F,2023-09-01,2023-10-31,,S,,\n"
  events = """
    S,2022-10-30,castrated
    U,2022-10-31,castrated
    v0,2019-06-01,Castrated
    S,2022-10-30,castrated
    """
  stdout = """
    Read 5 animals: 1 with a replaced tag, 0 with movements and 0 with marker results.
    Read 4 yard records.
    Found 1 doubtful parent.

    Entries most likely to be wrong
      1. the sire of K, recorded as S (animals.csv line 6): explains 1 conflict

    K, born between 2023-09-01 and 2023-10-31 (animals.csv line 6)
    {after_castration}    Most likely wrong: this entry.
        2 other animals could still fit:
          U
          W

    """
  expect run_on(animals, tags: "V0,V,\n", events: events) == CommandResult { exit_code: 1, stdout }
}

test "four calves by a steer point to the row of his castration" with scenarios {
  entry = "the castration of S (events.csv line 2)"
  var animals = adults("M", "S")
  var stdout = "{overview(5)}Read 1 yard record.\nFound 4 doubtful parents.\n\n"
    + "Entries most likely to be wrong\n  1. {entry}: explains 4 conflicts\n"
  for at, tag in ["K", "L", "M", "N"] {
    animals += "{tag},F,2023-09-01,2023-10-31,,S,,\n"
    stdout += "\n{tag}, born between 2023-09-01 and 2023-10-31 (animals.csv line {at + 3})\n"
      + "{after_castration}    Most likely wrong: {entry}.\n    No other animal could fit.\n"
  }

  expect run_on(animals, events: "S,2022-10-30,castrated\n")
    == CommandResult { exit_code: 1, stdout }
}

const calf_of_d = "K,M,2023-09-01,2023-10-31,D,,,\n"

test "a spayed cow may still calve from an earlier conception" with scenarios {
  events = "D,2022-10-30,spayed\nE,2022-10-31,spayed\nG,2020-05-01,spayed\n"
  stdout = """
    {overview(4)}Read 3 yard records.
    Found 1 doubtful parent.

    Entries most likely to be wrong
      1. the dam of K, recorded as D (animals.csv line 5): explains 1 conflict

    K, born between 2023-09-01 and 2023-10-31 (animals.csv line 5)
      Dam D is excluded.
        - No day in the birth range falls in the dam's breeding life.
            D was spayed on 2022-10-30 (events.csv line 2).
        Most likely wrong: this entry.
        1 other animal could still fit:
          E

    """
  expect run_on(adults("F", "D E G") + calf_of_d, events: events)
    == CommandResult { exit_code: 1, stdout }
}

test "two empty tests may leave no day between them, and are shown by date" with scenarios {
  events = "D,2023-06-20,empty\nD,2021-06-01,empty\nD,2022-12-15,empty\n"
  stdout = """
    {overview(2)}Read 3 yard records.
    Found 1 doubtful parent.

    Entries most likely to be wrong
      1. the dam of K, recorded as D (animals.csv line 3): explains 1 conflict

    K, born between 2023-01-01 and 2023-12-31 (animals.csv line 3)
      Dam D is excluded.
        - No day in the birth range fits her pregnancy tests.
            D tested empty on 2022-12-15 (events.csv line 4).
            D tested empty on 2023-06-20 (events.csv line 2).
        Most likely wrong: this entry.
        No other animal could fit.

    """
  expect run_on("{adults("F", "D")}K,M,2023-01-01,2023-12-31,D,,,\n", events: events)
    == CommandResult { exit_code: 1, stdout }
}

test "a bull is only listed if he was with the dam late enough for her test to miss it"
    with scenarios {
  movements = """
    D,2022-06-01,North
    A,2022-06-01,North
    A,2022-12-31,River
    B,2022-06-01,North
    B,2023-01-01,River
    """
  animals = adults("F", "D") + adults("M", "A B") + calf_of_d
  stdout = """
    Read 4 animals: 0 with a replaced tag, 3 with movements and 0 with marker results.
    Read 1 yard record.

    K, born between 2023-09-01 and 2023-10-31 (animals.csv line 5)
      Dam D is not in doubt.
        No other animal could fit.
      Sire is not recorded.
        1 other animal could still fit, with D as the other parent:
          B: in the same paddock

    """
  expect run_on(animals, movements, events: "D,2023-03-01,empty\n", options: "--animal K")
    == CommandResult { stdout }
}

test "a pregnancy test holds to the day, by the detection age that's in use" with scenarios {
  animals = adults("F", "D E G H J") + calf_of_d
  events = """
    D,2023-04-14,empty
    E,2023-04-13,empty
    G,2023-08-31,empty
    H,2023-09-01,empty
    H,2022-12-29,pregnant
    J,2022-12-30,pregnant
    """
  stdout = """
    {overview(6)}Read 6 yard records.
    Found 1 doubtful parent.

    Entries most likely to be wrong
      1. the dam of K, recorded as D (animals.csv line 7): explains 1 conflict

    K, born between 2023-09-01 and 2023-10-31 (animals.csv line 7)
      Dam D is excluded.
        - No day in the birth range fits her pregnancy tests.
            D tested empty on 2023-04-14 (events.csv line 2).
        Most likely wrong: this entry.
        3 other animals could still fit:
          J: tested pregnant
          E
          H

    """
  expect run_on(animals, events: events) == CommandResult { exit_code: 1, stdout }
  expect run_on(animals, events: events, options: "--detection-age 61") == CommandResult {
    stdout: "{overview(6)}Read 6 yard records.\nNo recorded parent conflicts with these records.\n",
  }
}

test "testing pregnant counts after markers and twins, and before the paddock" with scenarios {
  moves = ["S", "Near", "Twin", "All"].map(tag => "{tag},2022-01-01,North\n").join("")
  markers = "K,M,1,1\nAll,M,1,1\n"
  animals = adults("F", "Twin Plain Near Tested All")
    + adults("M", "S")
    + "K,M,2023-09-01,2023-10-31,,S,,\nL,M,2023-09-01,2023-10-31,Twin,,,\nN,M,2023-09-01,2023-10-31,All,,,\n"
  events = """
    Twin,2023-04-01,pregnant
    All,2023-04-01,pregnant
    Tested,2023-10-31,pregnant
    Plain,2023-11-01,pregnant
    """
  expect run_on(animals, moves, markers, events: events, options: "--animal K").stdout.contains("""
    5 other animals could still fit, with S as the other parent:
          All: 1 marker agrees, tested pregnant, in the same paddock, only if the calf is a twin
          Tested: tested pregnant
          Near: in the same paddock
          Plain
          Twin: tested pregnant, in the same paddock, only if the calf is a twin

    """)
}

test "a placeholder may stand for a birth, a death, a twin or a change's date" with scenarios {
  animals = """
    D,F,unknown,?,,,-,N/A
    S,M,2018-01-01,unk,,,?,?
    K,F,2023-09-01,2023-09-01,D2,S,NA,--
    """
  stdout = """
    Read 3 animals: 1 with a replaced tag, 0 with movements and 0 with marker results.
    No recorded parent conflicts with these records.

    """
  expect run_on(animals, tags: "D,D2,unknown\n") == CommandResult { stdout }
}

const calf_and_parents = """
  D,F,2018-01-01,2018-01-01,,,,
  S,M,2018-01-01,2018-01-01,,,,
  K,F,2023-09-01,2023-09-01,D,S,,

  """

test "an unknown paddock or copy doesn't exclude a sire" with scenarios {
  movements = "D,2020-01-01,North\nS,2020-01-01,River\nS,2022-12-15,Unknown\n"
  markers = "K,M1,178,180\nS,M1,unknown,UNK\nK,M2,90,92\nS,M2,90,94\n"
  stdout = """
    Read 3 animals: 0 with a replaced tag, 2 with movements and 2 with marker results.
    No recorded parent conflicts with these records.

    """
  expect run_on(calf_and_parents, movements, markers) == CommandResult { stdout }
}

test "the date of a move has to be known, though that of a death doesn't" with scenarios {
  stderr =
    "pedigree: movements.csv line 2: date is \"unknown\", and not a date such as 2024-03-31\n"
  expect run_on("D,F,2018-01-01,2018-01-01,,,?,\n", movements: "D,unknown,North\n")
    == CommandResult { exit_code: 2, stderr }
}

test "placeholders for parents raise no doubt, and aren't counted" with scenarios {
  animals = """
    D,F,2018-01-01,2018-01-01,0,0,,
    S,M,2018-01-01,2018-01-01,n/a,NA,,
    K1,F,2022-09-01,2022-09-01,D, Unknown ,,
    K2,F,2023-09-01,2023-09-01,?,UNK,,
    K3,M,2023-09-01,2023-09-01,-,--,,
    """
  expect run_on(animals) == clean_report(5)
}

test "an unknown sire is not recorded, and the bulls that could fit are listed" with scenarios {
  animals = """
    D,F,2018-01-01,2018-01-01,,,,
    S,M,2018-01-01,2018-01-01,,,,
    K,F,2023-09-01,2023-09-01,D,unknown,,
    """
  stdout = """
    {overview(3)}
    K, born on 2023-09-01 (animals.csv line 4)
      Dam D is not in doubt.
        No other animal could fit.
      Sire is not recorded.
        1 other animal could still fit, with D as the other parent:
          S

    """
  expect run_on(animals, options: "--animal K") == CommandResult { stdout }
}

test "Unknown Creek and 0 are paddocks, and a bull who went to ? could be anywhere" with scenarios {
  movements = """
    D,2020-01-01,Unknown Creek
    S,2020-01-01,0
    B,2020-01-01,River
    B,2021-01-01,?
    """
  stdout = """
    Read 4 animals: 0 with a replaced tag, 3 with movements and 0 with marker results.
    Found 1 doubtful parent.

    Entries most likely to be wrong
      1. the sire of K, recorded as S (animals.csv line 4): explains 1 conflict

    K, born on 2023-09-01 (animals.csv line 4)
      Sire S is excluded.
        - S was never with the dam, D, while he could have sired the calf: between 2022-10-31 and 2022-12-15.
            S was in 0 on or after 2020-01-01 (movements.csv line 3).
            D was in Unknown Creek on or after 2020-01-01 (movements.csv line 2).
        Most likely wrong: this entry.
        1 other animal could still fit, with D as the other parent:
          B

    """
  expect run_on("{calf_and_parents}B,M,2018-01-01,2018-01-01,?,?,,\n", movements: movements)
    == CommandResult { exit_code: 1, stdout }
}

test "a sire that's nearly a placeholder is still reported" with scenarios {
  (bull_parent, dam, sire) = each(("0", "?", "B17?"), ("", "0", "00"))
  animals = """
    B17,M,2018-01-01,2018-01-01,{bull_parent},{bull_parent},,
    K,F,2023-09-01,2023-09-01,{dam},{sire},,
    """
  stdout = """
    {overview(2)}Found 1 doubtful parent.

    Entries most likely to be wrong
      1. the sire of K, recorded as {sire} (animals.csv line 3): explains 1 conflict

    K, born on 2023-09-01 (animals.csv line 3)
      Sire {sire} is excluded.
        - No animal has this tag, or ever had it.
        Most likely wrong: this entry.
        1 other animal could still fit:
          B17

    """
  expect run_on(animals) == CommandResult { exit_code: 1, stdout }
}

test "a cow who once wore 00 is still in doubt for calves under her two tags" with scenarios {
  animals = "D,F,,,?,?,,\nA,M,2023-01-01,2023-01-01,D,?,,\nB,M,2023-04-01,2023-04-01,00,?,,\n"
  result = run_on(animals, tags: "00,D,\n")
  expect result.exit_code == 1 and result == run_on(animals.replace(",00,", ",D,"), tags: "00,D,\n")
}

fn needs_a_name(place: Str, column: Str, typed: Str) -> CommandResult {
  message = "{column} is \"{typed}\", which is a placeholder, but the tag needs a name of its own"
  CommandResult { exit_code: 2, stderr: "pedigree: {place}: {message}\n" }
}

test "a lost tag that's written ? is refused" with scenarios {
  animals = "A,F,2018-01-01,2018-01-01,,,,\nK,F,2023-09-01,2023-09-01,?,,,\n"
  expect run_on(animals, tags: "?,A,\n") == needs_a_name("tags.csv line 2", "old_tag", "?")
}

test "a stand-in row called Unknown is refused" with scenarios {
  animals = """
    Unknown,F,,,,,,
    K1,F,2023-03-01,2023-03-31,unknown,,,
    K2,F,2023-03-01,2023-03-31,unknown,,,
    """
  expect run_on(animals) == needs_a_name("animals.csv line 2", "tag", "Unknown")
}

// Calves C0 to C4 of a bull S, born each March from 2019, whose dam 417 was copied as 471.
fn calves_of_471() -> Text {
  List.filled_by(5, at => "C{at},F,{2019 + at}-03-01,{2019 + at}-03-31,471,S,,\n").join("")
}

test "a sire who was never with a dam that had died is only doubtful" with scenarios {
  movements = "471,2010-01-01,River\n417,2015-01-01,North\nS,2010-01-01,North\n"
  animals = "471,F,,,,,2012-01-01,\n417,F,,,,,,\nS,M,,,,,,\n{calves_of_471()}"
  stdout = """
    Read 8 animals: 0 with a replaced tag, 3 with movements and 0 with marker results.

    Entries most likely to be wrong
      1. the date of death of 471 (animals.csv line 2): explains 5 conflicts
      2. a move of S, which may have gone to River then or later (movements.csv line 4): explains 5 conflicts
         or, just as likely, a move of 471, which may have gone to North then or later (movements.csv line 2)

    C0, born between 2019-03-01 and 2019-03-31 (animals.csv line 5)
      Dam 471 is excluded.
        - No day in the birth range falls in the dam's breeding life.
            471 died on 2012-01-01 (animals.csv line 2).
        Most likely wrong: the date of death of 471 (animals.csv line 2).
        1 other animal could still fit, with S as the other parent:
          417: in the same paddock
      Sire S is doubtful.
        - S was never with the dam, 471, while he could have sired the calf: between 2018-04-30 and 2018-07-14.
            S was in North on or after 2010-01-01 (movements.csv line 4).
            471 was in River on or after 2010-01-01 (movements.csv line 2).
        Most likely wrong: one of those at no. 2 above.
        No other animal could fit.

    """
  expect run_on(animals, movements, options: "--animal C0")
    == CommandResult { exit_code: 1, stdout }
}

fn run_with_steer_as_dam() -> CommandResult {
  movements = "471,2015-01-01,Steers\n417,2015-01-01,North\nS,2015-01-01,North\n"
  animals = "471,M,,,,,,\n417,F,,,,,,\nS,M,,,,,,\n{calves_of_471()}"
  run_on(animals, movements, events: "471,2015-01-01,castrated\n")
}

test "a sire who was never with a dam that's a steer is only doubtful" with scenarios {
  stdout = run_with_steer_as_dam().stdout
  expect stdout.count("Dam 471 is excluded.") == 5 and stdout.count("Sire S is doubtful.") == 5
}

test "no move is blamed for what the dam entries explain anyway" with scenarios {
  var blames = "", sections = ""
  for at, (heifers, conceived) in [
    ("", "2018-04-30 and 2018-07-14"),
    ("", "2019-05-01 and 2019-07-15"),
    ("C0", "2020-04-30 and 2020-07-14"),
    ("C0 C1", "2021-04-30 and 2021-07-14"),
    ("C0 C1 C2", "2022-04-30 and 2022-07-14"),
  ] {
    entry = "the dam of C{at}, recorded as 471 (animals.csv line {at + 5})"
    others = heifers.words().map(tag => "\n      {tag}")
    blames += "  {at + 1}. {entry}: explains 2 conflicts\n"
    sections += """

      C{at}, born between {2019 + at}-03-01 and {2019 + at}-03-31 (animals.csv line {at + 5})
        Dam 471 is excluded.
          - 471 is male (animals.csv line 2).
          Most likely wrong: this entry.
          {(1 + others.size).with_noun("other animal")} could still fit, with S as the other parent:
            417: in the same paddock{others.join("")}
        Sire S is doubtful.
          - S was never with the dam, 471, while he could have sired the calf: between {conceived}.
              S was in North on or after 2015-01-01 (movements.csv line 4).
              471 was in Steers on or after 2015-01-01 (movements.csv line 2).
          Most likely wrong: {entry}.
          No other animal could fit.

      """
  }

  stdout = """
    Read 8 animals: 0 with a replaced tag, 3 with movements and 0 with marker results.
    Read 1 yard record.
    Found 10 doubtful parents.

    Entries most likely to be wrong
    {blames}{sections}
    """
  expect run_with_steer_as_dam() == CommandResult { exit_code: 1, stdout }
}

test "a bull's sex isn't blamed when as many calves have him as their sire" with scenarios {
  var animals = "S,M,,,,,,\n", blames = "", sections = ""
  for at in 0..3 {
    (first, last) = ("{2019 + at}-03-01", "{2019 + at}-03-31")
    line = "(animals.csv line {at + 3})"
    animals += "C{at},M,{first},{last},S,,,\n"
    blames += "  {at + 1}. the dam of C{at}, recorded as S {line}: explains 1 conflict\n"
    sections += """

      C{at}, born between {first} and {last} {line}
        Dam S is excluded.
          - S is male (animals.csv line 2).
          Most likely wrong: this entry.
          No other animal could fit.

      """
  }

  for at in 3..6 { animals += "C{at},M,2019-03-01,2019-03-31,,S,,\n" }
  stdout = "{overview(7)}Found 3 doubtful parents.\n\n"
    + "Entries most likely to be wrong\n{blames}{sections}"
  expect run_on(animals) == CommandResult { exit_code: 1, stdout }
}

test "an impossible dam that makes two loops is blamed alone" with scenarios {
  animals = """
    G,F,2010-03-01,2010-03-31,K,,,
    A,F,2013-03-01,2013-03-31,G,,,
    B,M,2014-03-01,2014-03-31,G,,,
    S,M,2017-03-01,2017-03-31,A,B,,
    K,F,2020-03-01,2020-03-31,,S,,
    """
  entry = "the dam of G, recorded as K (animals.csv line 2)"
  stdout = """
    {overview(5)}Found 6 doubtful parents.

    Entries most likely to be wrong
      1. {entry}: explains 3 conflicts

    Ancestry loops
      1. G's dam is K, whose sire is S, whose dam is A, whose dam is G.
      2. B's dam is G, whose dam is K, whose sire is S, whose sire is B.

    G, born between 2010-03-01 and 2010-03-31 (animals.csv line 2)
      Dam K is excluded.
        - This makes the calf its own ancestor: see loop 1.
        - This makes the calf its own ancestor: see loop 2.
        - No day in the birth range falls in the dam's breeding life.
            K was born between 2020-03-01 and 2020-03-31 (animals.csv line 6), and was too young to calve before 2021-05-15.
        Most likely wrong: this entry.
        No other animal could fit.

    A, born between 2013-03-01 and 2013-03-31 (animals.csv line 3)
      Dam G is doubtful.
        - This makes the calf its own ancestor: see loop 1.
        Most likely wrong: {entry}.
        No other animal could fit.

    B, born between 2014-03-01 and 2014-03-31 (animals.csv line 4)
      Dam G is doubtful.
        - This makes the calf its own ancestor: see loop 2.
        Most likely wrong: {entry}.
        No other animal could fit.

    S, born between 2017-03-01 and 2017-03-31 (animals.csv line 5)
      Dam A is doubtful.
        - This makes the calf its own ancestor: see loop 1.
        Most likely wrong: {entry}.
        1 other animal could still fit:
          G
      Sire B is doubtful.
        - This makes the calf its own ancestor: see loop 2.
        Most likely wrong: {entry}.
        No other animal could fit.

    K, born between 2020-03-01 and 2020-03-31 (animals.csv line 6)
      Sire S is doubtful.
        - This makes the calf its own ancestor: see loop 1.
        - This makes the calf its own ancestor: see loop 2.
        Most likely wrong: {entry}.
        1 other animal could still fit:
          B

    """
  expect run_on(animals) == CommandResult { exit_code: 1, stdout }
}

// S sired K0 and K1 in North. K2 to K6 are recorded as his too, though their dams were in South.
fn run_with_bull_in_north(k1_born_to: Str) -> CommandResult {
  var cows = "", calves = "", movements = "S,2020-01-01,North\n"
  for at in 0..7 {
    year = if at < 3 { 2022 } else { 2023 }
    born_to: Text = if at == 1 { k1_born_to } else { "{year}-03-31" }
    cows += "D{at},F,,,,,,\n"
    calves += "K{at},F,{year}-03-01,{born_to},D{at},S,,\n"
    movements += "D{at},2020-01-01,{if at < 2 { "North" } else { "South" }}\n"
  }

  run_on("S,M,,,,,,\n{cows}{calves}", movements: movements)
}

// Takes the list of entries, and what's most likely wrong for each calf of 2023.
fn bull_in_north_report(blames: Str, later_mistake: Str) -> CommandResult {
  var stdout = """
    Read 15 animals: 0 with a replaced tag, 8 with movements and 0 with marker results.
    Found 5 doubtful parents.

    Entries most likely to be wrong
    {blames}
    """
  for at in 2..7 {
    (year, mistake) = if at == 2 { (2022, "this entry") } else { (2023, later_mistake) }
    stdout += """

      K{at}, born between {year}-03-01 and {year}-03-31 (animals.csv line {at + 10})
        Sire S is excluded.
          - S was never with the dam, D{at}, while he could have sired the calf: between {year - 1}-04-30 and {year - 1}-07-14.
              S was in North on or after 2020-01-01 (movements.csv line 2).
              D{at} was in South on or after 2020-01-01 (movements.csv line {at + 3}).
          Most likely wrong: {mistake}.
          No other animal could fit, with D{at} as the other parent.

      """
  }

  CommandResult { exit_code: 1, stdout }
}

fn sire_blamed(rank: Int, calf: Int) -> Text {
  "  {rank}. the sire of K{calf}, recorded as S (animals.csv line {calf + 10}): explains 1 conflict\n"
}

test "a forgotten move is blamed for the calves born after those that bear out the last"
    with scenarios {
  move = "a move of S, which may have gone to South then or later (movements.csv line 2)"
  expect run_with_bull_in_north("2023-02-28")
    == bull_in_north_report("  1. {move}: explains 4 conflicts\n{sire_blamed(2, 2)}", move)
}

test "a calf that may be as late as the others still vouches for the bull's move" with scenarios {
  blames = List.filled_by(5, at => sire_blamed(at + 1, at + 2)).join("")
  expect run_with_bull_in_north("2023-03-01") == bull_in_north_report(blames, "this entry")
}
