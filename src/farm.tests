import ./helpers { Files, day, problem_from, problem_with, steady }
import ./stock { max_fish }

test "one day's transfers keep their order" {
  farm = Files { transfers: "2027-01-05,P1,P2,10\n2027-01-02,P1,P3,1\n2027-01-05,P2,P3,ALL" }.farm()
  expect farm.events[day(5)].transfers.map(move => move.amount) == [:exactly(10), :all]
}

test "the period runs to the day after the last record of any kind" {
  expect Files {}.farm().period() == (day(1), day(2))
  expect Files { temperatures: steady("*", -9, 9, 10) }.farm().period() == (day(1), day(10))
  expect Files { treatments: "P1,Slice,2026-12-30,2027-01-20,1" }.farm().period()
    == (day(-1), day(21))
  expect Files { harvests: "2027-01-09,P1,5,done,\n2026-12-30,P1,5,planned," }.farm().period()
    == (day(-1), day(10))
  expect problem_with(Files { stock: "9999-12-30,P1,A,10,1000", deaths: "9999-12-31,P1,1" })
    == "a record's date is too late: 9999-12-31"
}

test "a misspelled pen is refused in every file" {
  files = each(
    Files { stock: "2027-01-01,p2,A,1,1" },
    Files { deaths: "2027-01-01,p2,1" },
    Files { transfers: "2027-01-01,P1,p2,1" },
    Files { transfers: "2027-01-01,p2,P1,1" },
    Files { treatments: "p2,Slice,2027-01-01,2027-01-01,1" },
    Files { harvests: "2027-01-01,p2,1,planned," },
  )
  expect problem_with(files).ends_with(".csv, line 2: pen p2 isn't in pens.csv")
}

test "a line break that's missing anywhere in any file stops the run" {
  files = Files {
    stock: "2027-01-01,P1,A,1000,1000\n2027-01-01,P2,B,1000,1000",
    deaths: "2027-01-01,P1,1\n2027-01-02,P1,2",
    transfers: "2027-01-01,P1,P2,5\n2027-01-02,P2,P1,all",
    treatments: "P1,X,2027-01-01,2027-01-02,10\nP2,X,2027-01-01,2027-01-01,10",
    temperatures: "2027-01-01,*,10,measured\n2027-01-02,*,10,forecast",
    growth: "1000,10,0,1\n2000,10,0,1",
    harvests: "2027-01-01,P1,5,done,\n2027-01-02,P1,all,planned,4000",
  }

  expect problem_with(files) == "no problem"

  damaged = each(Sheet.all)
  (headings, cells) = (each("", ",", ",notes", ",vet,notes"), each("", ",", ",lice", ",Jo,lice"))
  lines = files.text(damaged).lines().map(line => "{line}")
  records = each(1..lines.size)
  joined = each(1..=records)
  var text = lines[0] + headings
  for at in 1..=records {
    text.add("{if at == joined { "" } else { "\n" }}{lines[at]}{cells}")
  }

  expect Farm.read(
    sheet => if sheet == damaged { text } else { files.text(sheet) },
    _ => true,
  ) fails Problem { .. }
}

test "stock that can't be right is refused" {
  expect problem_with(Files { stock: "" }) == "stock.csv: there are no fish to project"
  expect problem_with(Files { stock: "2027-01-01,P1,A,1,1\n2027-01-01,P2,B,0,1" })
    .starts_with("stock.csv, line 3: count must be")
  expect problem_with(Files { stock: "2027-01-01,P1,A,{max_fish},1\n2027-01-01,P2,B,1,1" })
    == "stock.csv, line 3: that makes more than 1,000,000,000,000 fish"
}

test "a transfer that can't be right is refused" {
  expect problem_with(Files { transfers: "2027-01-01,P1,P1,5" })
    == "transfers.csv, line 2: fish can't be moved to the pen that they're in"
  expect problem_with(Files { transfers: "2027-01-01,P1,P2,{each("0", "-5", "1.5", "")}" })
    == "transfers.csv, line 2: count must be a number of fish, or all"
}

test "a treatment that can't be right is refused" {
  expect problem_with(Files { treatments: "P1,Slice,2027-01-02,2027-01-01,100" })
    == "treatments.csv, line 2: last_dose is before first_dose"
  expect problem_with(Files {
    treatments: "P1,Slice,2027-01-01,2027-01-01,{each("", "-1", "1000001")}",
  }).starts_with("treatments.csv, line 2: withdrawal_degree_days ")
}

test "one day's harvests keep their order" {
  farm = Files { harvests: "2027-01-05,P2,ALL,planned,4500.5\n2027-01-05,P1,10,done," }.farm()
  expect farm.events[day(5)].harvests.map(row => (row.pen, row.amount, row.kind, row.min_grams))
    == [(1, :all, :planned, 4500.5), (0, :exactly(10), :done, none)]
}

test "a harvest that can't be right is refused" {
  (cells, message) = each(
    ("{each("0", "-5", "1.5", "")},planned,", "count must be a number of fish, or all"),
    ("5,{each("booked", "")},", "kind "),
    ("5,planned,{each("0", "-1", "heavy", "inf", "NaN")}", "min_weight_g "),
    ("5,done,4000", "min_weight_g is only for a planned harvest"),
  )
  expect problem_with(Files { harvests: "2027-01-01,P1,{cells}" })
    .starts_with("harvests.csv, line 2: {message}")
}

type RowKind = stocking | deaths | transfer | harvest | course | measured | forecast | blank

table Step | days: Int {
  same_day | 0
  next_day | 1
  half     | 90
  longest  | 180
  too_long | 181
  year     | 365
}

// A row that's `step` after the one before. A course lasts for `length`.
data Written { kind: RowKind, step: Step, length: Step }

test "a farm is refused just when its dates have a jump, and the earliest is pointed to" (
  rows: List<Written>,
  stocked: Step,
  is_backward: Bool,
) {
  var files = Files { stock: "{day(stocked.days)},P1,A,10,1000\n" }, number = 0
  var numbers: List<Int> = [stocked.days]
  for at, row in rows {
    number += row.step.days
    first = if is_backward { -number } else { number }
    files.pens.add("\nQ{at},0")
    files.add_row(row.kind, "Q{at}", first, first + row.length.days)
    if row.kind is not :blank { numbers.push(first) }
    if row.kind is :course { numbers.push(first + row.length.days) }
  }

  // These farms aren't projected, since their rows may need fish that aren't there.
  problem = problem_from(() => files.farm().period())
  jumps = numbers.filter_map(early => {
    late = try numbers.filter(other => other > early).min()
    if late - early > 180 { (early, late) } else { none }
  })

  (early, late) = jumps.min() else {
    expect problem == "no problem"
    return
  }

  (first_named, second_named) = problem.cut_text(" and ")
  expect files.points_to(first_named, day(early))
  expect files.points_to(second_named else "", day(late))
}

fn Files.add_row(edit self, kind: RowKind, pen: Str, first: Int, last: Int) {
  date = day(first)
  match kind {
    :stocking => @stock.add("{date},{pen},B,10,1000\n")
    :deaths => @deaths.add("{date},{pen},0\n")
    :transfer => @transfers.add("{date},P1,{pen},1\n")
    :harvest => @harvests.add("{date},{pen},all,planned,4000\n")
    :course => @treatments.add("{pen},Slice,{date},{day(last)},10\n")
    :measured | :forecast => @temperatures.add("{date},{pen},8,{kind.name}\n")
    :blank => @temperatures.add("{date},{pen},,measured\n")
  }
}

// Whether `words` start with the date, and the file and line of a row that has it and isn't blank.
fn Files.points_to(self, words: Str, date: Date) -> Bool {
  for sheet in Sheet.all {
    for at, line in @text(sheet).lines() {
      if words.starts_with("{date} ({sheet.file_name()}, line {at + 1})") {
        return line.contains("{date}") and not line.contains(",,")
      }
    }
  }

  false
}
