import time { Date }
import ./helpers { day, problem_from }

data Sample { date: Date, count: Int }

Sample is csv.Csv

fn samples(text: Str) -> List<(Place, Sample)> { Sheet.deaths.read<Sample>(text) }

test "reads what a spreadsheet saves" {
  rows = samples("\u{feff}Count , Date,Note\r\n,,\r\n 7, 2027-01-02,\"a, b\"\r\n")
  expect rows == [(Place { sheet: :deaths, line: 3 }, Sample { date: day(2), count: 7 })]
}

const dated_heading: Text = "a heading can't have a date in it. "
  + "If that's a record, put it on a line of its own, below the header."

test "a file with no header isn't taken for an empty one" {
  expect problem_from(() => samples(each("", "P1,7\n")))
    == "deaths.csv: the first line has no column called date"
  expect problem_from(() => samples("2027-01-02,7\n")) == "deaths.csv, line 1: {dated_heading}"
}

test "a heading with a date anywhere in it is refused, at the header's line" {
  heading = each("", "notes", "1", "a, ") + each("2027-01-02", "9999-99-99") + each("", "3", " x")
  header = with_cell(["date", "count"], each(0..=2), "\"{heading}\"")
  blanks = each(0, 2)
  expect problem_from(() => samples("\n".repeat(blanks) + header))
    == "deaths.csv, line {blanks + 1}: {dated_heading}"
}

test "a heading may have other numbers" {
  heading =
    each("2027", "2027-01", "027-01-02", "2027-1-02", "2027-01-2", "2027/01/02", "2027-,01-02")
  expect problem_from(() => samples(with_cell(["date", "count"], each(0..=2), heading)))
    == "no problem"
}

test "a mistake is reported with its line" {
  expect problem_from(() => samples("date,count\n2027-02-30,7\n"))
    == "deaths.csv, line 2: date must be a date, such as 2026-01-02"
  expect problem_from(() => samples("date,count\n2027-02-03,1,000\n"))
    == "deaths.csv, line 2: a row has a different number of cells than the header"
}

// What someone might put in a column of their own. A slip has a quote that isn't CSV's, or a line
// break.
table Note   | cell: Str                       | is_slip: Bool {
  empty      | ""                              | false
  plain      | "seals"                         | false
  quoted     | `"lice, heavy"`                 | false
  escaped    | `"hose, 6"" wide"`              | false
  two_lines  | "\"gills, fins\nnet checked\""  | true
  paragraphs | "\"gills\r\n\r\n6\"\" tear\n\"" | true
  lone_cr    | "\"gills\rfins\""               | true
  ditto      | `"`                             | true
  unclosed   | `"lice, heavy`                  | true
  inches     | `6"`                            | true
}

type Column = Int where 0 <= it <= 2
type Notes = List<Note> where it.size <= 4

test "every row that's written is read, unless the first slip stops the run at its line" (
  column: Column,
  heading: Note,
  notes: Notes,
  uses_crlf: Bool,
) {
  ending = if uses_crlf { "\r\n" } else { "\n" }
  var text = with_cell(["date", "count"], column, heading.cell) + ending
  for count, note in notes {
    text.add(with_cell(["2027-01-02", "{count}"], column, note.cell) + ending)
  }

  if ([heading] + notes).find_where(note => note.is_slip) is some(at) {
    expect problem_from(() => samples(text)).starts_with("deaths.csv, line {at + 1}: ")
    return
  }

  rows = samples(text)
  expect rows.map(((_, row)) => row.count) == List.filled_by(notes.size, count => count)
}

fn with_cell(take cells: List<Text>, column: Column, cell: Str) -> Text {
  cells.insert(column, cell)
  cells.join(",")
}

// The file has a record for each of `counts`.
fn is_read_or_refused(text: Str, counts: [Int]) -> Bool {
  rows = samples(text) catch _ { return true }
  rows.map(((_, row)) => row.count) == counts
}

// Every text of up to `length` quotes and commas.
fn marks(length: Size) -> List<Text> {
  if length == 0 { return [""] }
  var all: List<Text> = [""]
  for rest in marks(length - 1) { all.append(["\"{rest}", ",{rest}"]) }
  all
}

test "no quotes and commas in two rows can hide either of them" {
  (column, ending) = (each(0..=2), each("\n", "\r\n", "\r"))
  header = with_cell(["date", "count"], column, each("a", "a,b", "a,b,c"))
  all = marks(5)
  for upper in all {
    first = with_cell(["2027-01-02", "1"], column, upper)
    for lower in all {
      text = "{header}\n{first}{ending}{with_cell(["2027-01-02", "2"], column, lower)}"
      expect is_read_or_refused(text, [1, 2])
    }
  }
}

test "other columns may share a name" {
  rows = samples("date,count,feed,unit,oxygen,unit\n2027-01-02,7,80,kg,9,mg/l\n")
  expect rows == [(Place { sheet: :deaths, line: 2 }, Sample { date: day(2), count: 7 })]
}

test "a file is read the same whatever other columns it has" (
  others: List<(Column, Note, Note)>,
  has_mark: Bool,
) {
  var header: List<Text> = ["Date", " count"], row: List<Text> = ["2027-01-02", "7"]
  for (column, heading, note) in others {
    if heading.is_slip or note.is_slip { continue }
    header.insert(column, heading.cell)
    row.insert(column, note.cell)
  }

  above = (if has_mark { "\u{feff}" } else { "" }) + header.join(",") + "\n"
  place = Place { sheet: :deaths, line: above.count("\n") + 1 }
  expect samples(above + row.join(",")) == [(place, Sample { date: day(2), count: 7 })]
}

test "a column that's used can't be given twice" {
  expect problem_from(() => samples("date,count,{each("count", " Count")}\n2027-01-02,7,8\n"))
    == "deaths.csv, line 1: two columns have the same name"
}

test "a header is refused for a repeat or a date before a missing column" {
  repeated = "deaths.csv, line 1: two columns have the same name"
  expect problem_from(() => samples("count,count,2027-01-02")) == repeated
  expect problem_from(() => samples("count,Count,2027-01-02"))
    == "deaths.csv, line 1: {dated_heading}"
  expect problem_from(() => samples("count,Count")) == repeated
}
