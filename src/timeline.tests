import ./helpers { Files, day, problem_from }
import ./sheet { Sheet }

type RowKind = stocking | deaths | transfer | harvest | course | measured | forecast | blank

table Step | days: Int {
  same_day | 0
  next_day | 1
  half     | 90
  longest  | 180
  too_long | 181
  year     | 365
}

// A row that's `step` after the one before. A course lasts for `length`.
data Written { kind: RowKind, step: Step, length: Step }

test "a farm is refused just when its dates have a jump, and the earliest is pointed to" (
  rows: List<Written>,
  stocked: Step,
  is_backward: Bool,
) {
  var files = Files { stock: "{day(stocked.days)},P1,A,10,1000\n" }, number = 0
  var numbers: List<Int> = [stocked.days]
  for at, row in rows {
    number += row.step.days
    first = if is_backward { -number } else { number }
    files.pens.add("\nQ{at},0")
    files.add_row(row.kind, "Q{at}", first, first + row.length.days)
    if row.kind is not :blank { numbers.push(first) }
    if row.kind is :course { numbers.push(first + row.length.days) }
  }

  // These farms aren't projected, since their rows may need fish that aren't there.
  problem = problem_from(() => files.farm().period())
  jumps = numbers.filter_map(early => {
    late = try numbers.filter(other => other > early).min()
    if late - early > 180 { (early, late) } else { none }
  })

  (early, late) = jumps.min() else {
    expect problem == "no problem"
    return
  }

  (first_named, second_named) = problem.cut_text(" and ")
  expect files.points_to(first_named, day(early))
  expect files.points_to(second_named else "", day(late))
}

fn Files.add_row(edit self, kind: RowKind, pen: Str, first: Int, last: Int) {
  date = day(first)
  match kind {
    :stocking => @stock.add("{date},{pen},B,10,1000\n")
    :deaths => @deaths.add("{date},{pen},0\n")
    :transfer => @transfers.add("{date},P1,{pen},1\n")
    :harvest => @harvests.add("{date},{pen},all,planned,4000\n")
    :course => @treatments.add("{pen},Slice,{date},{day(last)},10\n")
    :measured | :forecast => @temperatures.add("{date},{pen},8,{kind.name}\n")
    :blank => @temperatures.add("{date},{pen},,measured\n")
  }
}

// Whether `words` start with the date, and the file and line of a row that has it and isn't blank.
fn Files.points_to(self, words: Str, date: Date) -> Bool {
  for sheet in Sheet.all {
    for at, line in @text(sheet).lines() {
      if words.starts_with("{date} ({sheet.file_name()}, line {at + 1})") {
        return line.contains("{date}") and not line.contains(",,")
      }
    }
  }

  false
}
