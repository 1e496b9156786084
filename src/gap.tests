// The estimate for each day of a gap that's `days` long.
fn filled(before: Celsius, after: Celsius, days: Distance) -> List<Celsius?> {
  List.filled_by(
    days,
    at => estimate(
      Edge { days_away: at + 1, celsius: before },
      Edge { days_away: days - at, celsius: after },
    ),
  )
}

test "a gap is filled along a straight line" {
  expect filled(10, 7, 2) == [9, 8]
  expect filled(8, 9, 2) == [8.333, 8.667]
  expect filled(-5, 35, 7) == [0, 5, 10, 15, 20, 25, 30]
}

test "a half goes to the colder, whether the water is warming, cooling or below 0" {
  (cold, warm): (Celsius, Celsius) = each((9, 9.001), (-1.001, -1), (-0.001, 0), (0, 0.001))
  expect filled(cold, warm, 3) == [cold, cold, warm]
  expect filled(warm, cold, 3) == [warm, cold, cold]
}

test "no day of an eight-day gap is filled" {
  days_away = each(2..=7)
  before = Edge { days_away, celsius: 10 }
  expect estimate(before, Edge { days_away: 9 - days_away, celsius: 10 }) is none
}
