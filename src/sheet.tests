import time { Date }
import ./helpers { day }

data Sample { date: Date, count: Int }

Sample is csv.Csv

fn problem_with(text: Str) -> Text {
  _ = Sheet.deaths.read<Sample>(text) catch e { return e.message }
  "no problem"
}

test "reads what a spreadsheet saves" {
  rows = Sheet.deaths.read<Sample>("\u{feff}Count , Date,Note\r\n,,\r\n 7, 2027-01-02,\"a, b\"\r\n")
  expect rows == [(Place { sheet: :deaths, line: 3 }, Sample { date: day(2), count: 7 })]
}

test "a file with no header isn't taken for an empty one" {
  expect problem_with(each("", "2027-01-02,7\n"))
    == "deaths.csv: the first line has no column called date"
}

test "a mistake is reported with its line" {
  expect problem_with("date,count\n2027-02-30,7\n")
    == "deaths.csv, line 2: date must be a date, such as 2026-01-02"
  expect problem_with("date,count\n2027-02-03,1,000\n")
    == "deaths.csv, line 2: a row has a different number of cells than the header"
}
