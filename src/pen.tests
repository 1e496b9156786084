import ./helpers { day }

fn pen_of(group: Str, count: Count) -> Pen {
  var pen = Pen.empty()
  pen.add_fish(group, count, 1000.0)
  pen
}

fn treated_pen(count: Count) -> Pen {
  var pen = pen_of("A", count)
  pen.dose(day(1), "Slice", 100)
  pen.count_degrees(10)  // This ends the day of the dose.
  pen
}

fn Pen.owed(self) -> List<Text> { @ledger.holds.map(hold => "{hold.group} {hold.owed}") }

test "a dose reaches every group in the pen, and none that comes later" {
  var pen = pen_of("A", 10)
  pen.add_fish("B", 10, 1000.0)
  pen.dose(day(1), "Slice", 100)
  pen.add_fish("C", 10, 1000.0)
  expect pen.owed() == ["A 100.000", "B 100.000"]
}

test "moved fish go on counting at the new pen's temperature" {
  var from = treated_pen(10), to = pen_of("B", 10)
  from.count_degrees(10)
  transfer(edit from, edit to, 1)
  from.count_degrees(10)
  to.count_degrees(4)
  expect from.owed() == ["A 80.000"]
  expect to.owed() == ["A 86.000"]
}

test "a group that's joined again waits for its slowest fish" {
  var warm = treated_pen(10), cold = Pen.empty()
  transfer(edit warm, edit cold, 5)
  warm.count_degrees(12)
  cold.count_degrees(4)
  transfer(edit cold, edit warm, 5)
  expect warm.owed() == ["A 96.000"]
  expect cold.owed().is_empty()
}

test "deaths lift a withdrawal only by emptying the pen" {
  var pen = treated_pen(1)
  pen.add_fish("B", 99, 1000.0)
  pen.remove_dead(99)
  expect pen.owed() == ["A 100.000"]
  pen.remove_dead(1)
  expect pen.owed().is_empty()
}

test "expected deaths of less than a fish a day add up" {
  var pen = pen_of("A", 1000), deaths = List<Int>()
  for _ in 0..6 { deaths.push(pen.remove_expected_dead(0.04)) }
  expect deaths == [0, 0, 1, 0, 0, 1]
}

test "expected deaths spare the last fish" {
  var pen = treated_pen(max_fish)
  expect pen.remove_expected_dead(100) == max_fish - 1
  expect pen.owed() == ["A 100.000"]
}
