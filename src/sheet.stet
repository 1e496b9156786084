// Reads a CSV file into rows that remember their lines, so that any mistake can be pointed to.
import csv

pub type Sheet = pens | stock | deaths | transfers | treatments | temperatures | growth | harvests

pub fn Sheet.file_name(self) -> Text { "{@name}.csv" }

// A mistake in the user's files.
pub data Problem { message: Text }

pub data Place { sheet: Sheet, line: Int }

pub fn Place.name(self) -> Text { "{@sheet.file_name()}, line {@line}" }

pub fn Place.problem(self, message: Str) -> Problem { Problem { message: "{@name()}: {message}" } }

pub fn Sheet.problem(self, message: Str) -> Problem {
  Problem { message: "{@file_name()}: {message}" }
}

pub fn Sheet.read<T: csv.Csv + Owned>(self, text: Str) -> List<(Place, T)> {
  @decode<T>(text) catch e {
    fail match e {
      csv.ParseError(bad) => Place { sheet: self, line: bad.line }.problem("{bad.kind.message()}")
      csv.RecordError(bad) => {
        hint = if bad.hint.is_empty() { "" } else { " ({bad.hint})" }
        Place { sheet: self, line: bad.line }.problem("{bad.column} {bad.message}{hint}")
      }
      Problem(problem) => problem
    }
  }
}

fn Sheet.decode<T: csv.Csv + Owned>(self, text: Str) -> List<(Place, T)> {
  columns = csv.column_names<T>()
  distinct = number_other_columns(text, columns)
  var reader = csv.named_reader(distinct, ','), rows = List<(Place, T)>()
  Place { sheet: self, line: reader.line }.check_quotes(reader.names)
  reader.rename_columns(heading => column_name(heading))

  // Without this, a file whose only record sits where the header should be would look empty.
  for column in columns {
    if not reader.names.has(column) {
      fail @problem("the first line has no column called {column}")
    }
  }

  while reader.next() {
    if reader.row.all(cell => cell.is_blank()) { continue }
    place = Place { sheet: self, line: reader.line }
    place.check_quotes(reader.row)
    rows.push((place, reader.decode<T>(csv.RecordOptions { trim_cells: true })))
  }

  rows
}

fn column_name(heading: Str) -> Text { heading.trim().lower_ascii() }

// The CSV reader refuses any repeated heading, even if neither column is used.
fn number_other_columns(text: Str, used: [Text]) -> Text {
  var header = csv.reader(text, ','), changes = List<csv.Change>()
  if not header.next() { return text }
  for at, heading in header.row {
    if used.has(column_name(heading)) { continue }
    changes.push(:set(header.row_number, at, "{at} {heading}"))
  }

  csv.with_changes(text, csv.Writer.for_programs(','), changes) catch csv.MissingRow(_) {
    panic("the header was just read")
  }
}

// Two stray quotes in one column, such as ditto marks, make a single cell of all that's between
// them. Unlike a note of several lines, it starts with the rest of one row and ends with the start
// of another.
fn Place.check_quotes(self, cells: [Text]) {
  for column, cell in cells {
    (first_line, some(_)) = cell.cut('\n') else continue
    (_, some(last_line)) = cell.cut_last('\n') else continue
    if first_line.count(",") >= cells.size - 1 - column and last_line.count(",") == column {
      fail @problem("a quote on this line takes in the row below it")
    }
  }
}
