// Reads a CSV file into rows that remember their lines, so that any mistake can be pointed to.
import csv

pub type Sheet = pens | stock | deaths | transfers | treatments | temperatures | growth | harvests

pub fn Sheet.file_name(self) -> Text { "{@name}.csv" }

// A mistake in the user's files.
pub data Problem { message: Text }

pub data Place { sheet: Sheet, line: Int }

pub fn Place.name(self) -> Text { "{@sheet.file_name()}, line {@line}" }

pub fn Place.problem(self, message: Str) -> Problem { Problem { message: "{@name()}: {message}" } }

pub fn Sheet.problem(self, message: Str) -> Problem {
  Problem { message: "{@file_name()}: {message}" }
}

pub fn Sheet.read<T: csv.Csv + Owned>(self, text: Str) -> List<(Place, T)> {
  @decode<T>(text) catch e {
    fail match e {
      csv.ParseError(bad) => Place { sheet: self, line: bad.line }.problem("{bad.kind.message()}")
      csv.RecordError(bad) => {
        hint = if bad.hint.is_empty() { "" } else { " ({bad.hint})" }
        Place { sheet: self, line: bad.line }.problem("{bad.column} {bad.message}{hint}")
      }
      Problem(problem) => problem
    }
  }
}

fn Sheet.decode<T: csv.Csv + Owned>(self, text: Str) -> List<(Place, T)> {
  for at, line in text.lines() { Place { sheet: self, line: at + 1 }.check_quotes(line) }

  columns = csv.column_names<T>()
  distinct = number_other_columns(text, columns)
  var reader = @read_header(distinct, columns), rows = List<(Place, T)>()
  while reader.next() {
    if reader.row.all(cell => cell.is_blank()) { continue }
    place = Place { sheet: self, line: reader.line }
    rows.push((place, reader.decode<T>(csv.RecordOptions { trim_cells: true })))
  }

  rows
}

// Returns a reader for the rows below the header, which has each of `columns` just once.
fn Sheet.read_header(self, text: Str, columns: [Text]) -> csv.Reader {
  var reader = csv.named_reader(text, ',')

  // A record that's joined to the header would pass for more headings, and be ignored with them.
  if reader.names.any(heading => contains_date(heading)) {
    fail Place { sheet: self, line: reader.line }.problem(
      "a heading can't have a date in it. "
        + "If that's a record, put it on a line of its own, below the header."
    )
  }

  // A file with no rows needs its columns too, or a lone record would pass for its header.
  reader.rename_columns(heading => column_name(heading))
  if columns.first_where(column => not reader.names.has(column)) is some(missing) {
    fail @problem("the first line has no column called {missing}")
  }

  reader
}

fn column_name(heading: Str) -> Text { heading.trim().lower_ascii() }

// The CSV reader refuses any repeated heading, even if neither column is used.
fn number_other_columns(text: Str, used: [Text]) -> Text {
  var header = csv.reader(text, ','), changes = List<csv.Change>()
  if not header.next() { return text }
  for at, heading in header.row {
    if used.has(column_name(heading)) { continue }
    changes.push(:set(header.row_number, at, "{at} {heading}"))
  }

  csv.with_changes(text, csv.Writer.for_programs(','), changes) catch csv.MissingRow(_) {
    panic("the header was just read")
  }
}

fn contains_date(text: Str) -> Bool {
  text.bytes.map(byte => if byte.is_digit() { '0' } else { byte }).contains("0000-00-00")
}

// A line has to be CSV by itself. If a cell could hold a line break, even a lone CR, two stray
// quotes such as ditto marks would hide the records between them.
fn Place.check_quotes(self, line: Str) {
  if not line.has('"') { return }

  // What follows a CR can be ignored, since the file is refused either way. A CR inside quotes
  // leaves them unclosed here, and the CSV reader refuses one outside them.
  (unbroken, _) = line.cut('\r')
  _ = csv.rows(unbroken, ',') catch e {
    if e.kind is not :unclosed_quote { fail @problem("{e.kind.message()}") }
    fail @problem("a quote isn't closed on this line, and a cell can't hold a line break")
  }
}
