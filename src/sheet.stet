// Reads the cells of the station's CSV files, and collects what's wrong with them.
import csv
import printf
import unicode
import ./days { Day, parse_day }

pub table Sheet | file: Str       | required_columns: Str                | optional_columns: Str {
  animals       | "animals.csv"   | "tag sex born_from born_to dam sire" | "died twin"
  tags          | "tags.csv"      | "old_tag new_tag"                    | "date"
  movements     | "movements.csv" | "tag date paddock"                   | ""
  markers       | "markers.csv"   | "tag marker allele1 allele2"         | ""
  events        | "events.csv"    | "tag date event"                     | ""
}

// What a column makes of a placeholder.
type ColumnKind =
  | may_be_unknown  // it's a blank
  | parent          // it's a blank, and so is 0, as in a breed society's files
  | worn_tag        // it's refused, and so is 0, since the wearer could never be named as a parent
  | plain           // it's just text

table kind_of(sheet: Sheet, column: Str) -> ColumnKind {
  :animals   | "tag"                    => :worn_tag
  :animals   | "dam" or "sire"          => :parent
  :animals   | "born_from" or "born_to" => :may_be_unknown
  :animals   | "died" or "twin"         => :may_be_unknown
  :tags      | "old_tag" or "new_tag"   => :worn_tag
  :tags      | "date"                   => :may_be_unknown
  :movements | "paddock"                => :may_be_unknown
  :markers   | "allele1" or "allele2"   => :may_be_unknown
  _          | _                        => :plain
}

fn is_placeholder(key: Str, kind: ColumnKind) -> Bool {
  match key {
    "unknown" | "unk" | "?" | "-" | "--" | "na" | "n/a" => kind is not :plain
    "0" => kind is :parent | :worn_tag
    else => false
  }
}

// Something that has to be mended before the records can be checked.
pub data Problem { sheet: Sheet, line: Int, message: Text }

pub fn Problem.text(self) -> Text { "{@sheet.file} line {@line}: {@message}" }

// What's wrong with the row that's being read.
pub data BadRow { message: Text }

pub type Row { pub readonly sheet: Sheet, pub readonly line: Int, names: [Text], cells: [Text] }

fn Row.new(sheet: Sheet, line: Int, names: [Text], cells: [Text]) -> Row {
  if cells.size != names.size {
    fail BadRow { message: "a row has a different number of cells than the header" }
  }

  Row { sheet, line, names, cells }
}

// A name as it was typed, which is safe to print, and the key that all its spellings share.
pub data Name { text: Text, key: Text }

pub fn Name.new(typed: Str) -> Name {
  Name { text: printf.replace_control_chars(unicode.trim(typed)), key: unicode.name_key(typed) }
}

pub spec fn Name.means_no_parent(self) -> Bool {
  @key is "" | "unknown" | "unk" | "?" | "-" | "--" | "na" | "n/a" | "0"
}

// The tag in a parent's cell, unless that's blank or a placeholder.
pub spec fn Row.parent_tag(self, column: Str) -> Name? {
  typed = Name(try @cells.get(try @names.find(column)))
  if typed.means_no_parent() { none } else { typed }
}

// Every cell is read here. This returns none for a blank, for a placeholder that stands for one,
// and for an optional column that was left out.
pub fn Row.name(self, column: Str) -> Name? {
  claim if @sheet is :animals and column is "dam" | "sire" {
    succeeds and result == @parent_tag(column)
  }

  name = Name(@cells[try @names.find(column)])
  if name.key.is_empty() { return none }

  kind = kind_of(@sheet, column)
  if not is_placeholder(name.key, kind) { return name }
  if kind is :worn_tag {
    problem = "{column} is \"{name.text}\", which is a placeholder"
    fail BadRow { message: "{problem}, but the tag needs a name of its own" }
  }

  none
}

pub fn Row.required_name(self, column: Str) -> Name {
  @name(column) else fail BadRow { message: "{column} is blank" }
}

pub fn Row.day(self, column: Str) -> Day? {
  typed = try @name(column)
  day = parse_day(typed.text)
    else fail BadRow { message: "{column} is \"{typed.text}\", and not a date such as 2024-03-31" }
  day
}

pub fn Row.required_day(self, column: Str) -> Day {
  @day(column) else fail BadRow { message: "{column} is blank" }
}

// Numbers names as they're first seen, and keeps that spelling of each.
pub type Numbering { numbers: Map<Text, Int> = Map(), pub readonly names: List<Text> = [] }

pub fn Numbering.new() -> Numbering { Numbering {} }

pub fn Numbering.number(edit self, name: Name) -> Int {
  if @numbers.get(name.key) is some(number) { return number }
  @numbers[name.key] = @names.size
  @names.push(name.text)
  @names.size - 1
}

// Passes each row to `handle`. A bad row doesn't stop the rest, so that one run reports them all.
pub fn read_rows(sheet: Sheet, text: Str, handle: fn(Row) fails BadRow) -> List<Problem> {
  var problems = List<Problem>()
  {
    var reader = csv.reader(text, ',')
    names: List<Text> = if reader.next() {
      reader.row.map(name => unicode.name_key(name))
    } else {
      []
    }

    for message in header_problems(sheet, names) {
      problems.push(Problem { sheet, line: reader.line, message })
    }

    if not problems.is_empty() { return problems }
    while reader.next() {
      if is_empty_row(sheet, names, reader.row) { continue }
      handle(Row(sheet, reader.line, names, reader.row)) catch bad {
        problems.push(Problem { sheet, line: reader.line, message: bad.message })
      }
    }
  } catch e {
    problems.push(Problem { sheet, line: e.line, message: "{e.kind.message()}" })
  }

  problems
}

fn is_empty_row(sheet: Sheet, names: [Text], cells: [Text]) -> Bool {
  for at, cell in cells {
    if cell.is_blank() { continue }
    kind = kind_of(sheet, names.get(at) else return false)

    // This settles most rows, without the cost of making a key.
    if kind is :worn_tag | :plain { return false }
    if not is_placeholder(Name(cell).key, kind) { return false }
  }

  true
}

fn header_problems(sheet: Sheet, names: [Text]) -> List<Text> {
  columns = "{sheet.required_columns} {sheet.optional_columns}"
  if columns.words().any(column => names.count(name => name == column) > 1) {
    return ["two columns have the same name"]
  }

  missing = sheet.required_columns.words().filter(column => not names.has(column))
  missing.map(column => "there's no column called {column}")
}
