// The command: it reads a folder of records, and prints what the other modules make of them.
import cli
import io
import system
import ./breeding { DayCount, Limits }
import ./herd { Herd }
import ./records { BadRecords, Files, read_herd }
import ./report
import ./review { Review }
import ./sheet { Name, Sheet }

const exit_doubts: u8 = 1
const exit_bad_input: u8 = 2
const exit_output_lost: u8 = 3

// Cross-checks a herd's recorded parents.
data Options {
  folder: cli.File,
  animal: Text?,  // report on just this animal's parents, in full
  all: Bool,  // name every animal that could still fit, and not just the first ten
  min_gestation: DayCount = Limits {}.min_gestation,  // the shortest pregnancy
  max_gestation: DayCount = Limits {}.max_gestation,  // the longest pregnancy
  calving_gap: DayCount = Limits {}.calving_gap,  // the least time between two calvings of one cow
  breeding_age: DayCount = Limits {}.breeding_age,  // the least age of a parent at conception
  // the youngest pregnancy that a test can't miss
  detection_age: DayCount = Limits {}.detection_age,
} where min_gestation <= max_gestation, "--min-gestation is above --max-gestation"

Options is cli.Cli {
  folder as "FOLDER",
  animal as "--animal TAG",
  min_gestation as "--min-gestation DAYS",
  max_gestation as "--max-gestation DAYS",
  calving_gap as "--calving-gap DAYS",
  breeding_age as "--breeding-age DAYS",
  detection_age as "--detection-age DAYS"
}

fn Options.limits(self) -> Limits {
  Limits {
    min_gestation: @min_gestation,
    max_gestation: @max_gestation,
    calving_gap: @calving_gap,
    breeding_age: @breeding_age,
    detection_age: @detection_age,
  }
}

fn read_optional(folder: Path, sheet: Sheet) -> Text? {
  path: Path = "{folder}/{sheet.file}"
  if io.exists(path) { io.read_text(path) } else { none }
}

fn read_files(folder: Path) -> Files {
  Files {
    animals: io.read_text("{folder}/{Sheet.animals.file}"),
    tags: read_optional(folder, :tags),
    movements: read_optional(folder, :movements),
    markers: read_optional(folder, :markers),
    events: read_optional(folder, :events),
  }
}

fn complain(message: Str) -> u8 {
  io.report(exit_bad_input, "pedigree: {system.unquoted_line(message)}")
}

// Returns the exit code.
fn print_report(herd: Herd, options: Options) -> u8 {
  // The herd is judged by the limits that were asked for.
  claim before Review.new(_, limits) {
    limits.min_gestation == options.min_gestation
      and limits.max_gestation == options.max_gestation
      and limits.calving_gap == options.calving_gap
      and limits.breeding_age == options.breeding_age
      and limits.detection_age == options.detection_age
  }

  review = Review(herd, options.limits())
  if options.animal is some(typed) {
    tag = Name(typed)
    calf = herd.by_tag.get(tag.key) else return complain("no animal has the tag {tag.text}")
    io.with_stdout(add => add(report.animal_report(herd, review, calf)))
    return if review.conflicts_about(calf).is_empty() { 0 } else { exit_doubts }
  }

  io.with_stdout(add => report.write_report(herd, review, options.all, add))
  if review.doubts.is_empty() { 0 } else { exit_doubts }
}

fn main() -> u8 {
  options = cli.read<Options>("pedigree") catch e { return cli.report(e) }
  files = read_files(options.folder.path()) catch e { return complain(e.unquoted()) }
  herd = read_herd(files) catch BadRecords { problems } {
    for problem in problems { _ = complain(problem.text()) }
    return exit_bad_input
  }

  print_report(herd, options) catch e {
    io.report(exit_output_lost, "pedigree: the report is incomplete: {e}")
  }
}
