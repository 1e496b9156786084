import ./helpers { day }

fn temperatures_of(rows: Str) -> Temperatures {
  roster = Roster.read("pen,daily_mortality_pct\nP1,0\nP2,0")
  Temperatures.read("date,pen,temp_c,source\n" + rows, roster)
}

fn problem_with(rows: Str) -> Text {
  _ = temperatures_of(rows) catch e { return e.message }
  "no problem"
}

test "a measurement beats a warmer forecast, and then a pen's own beats the farm's" {
  all = temperatures_of("""
    2027-01-01,P1,9,forecast
    2027-01-01,*,8,measured
    2027-01-01,P2,7,measured
    2027-01-02,P1,6,forecast
    2027-01-02,*,5,forecast
    """)
  expect all.on(day(1), 0) == Reading { celsius: 8, source: :measured }
  expect all.on(day(1), 1) == Reading { celsius: 7, source: :measured }
  expect all.on(day(2), 0) == Reading { celsius: 6, source: :forecast }
  expect all.on(day(2), 1) == Reading { celsius: 5, source: :forecast }
}

test "a pen's own forecast beats the farm's measurement only if it's colder" {
  (forecast, expected) = each(
    ("7.999", Reading { celsius: 7.999, source: :forecast }),
    ("-2", Reading { celsius: -2, source: :forecast }),
    ("8", Reading { celsius: 8, source: :measured }),
    ("", Reading { celsius: 8, source: :measured }),
  )
  all = temperatures_of("""
    2027-01-01,P1,,measured
    2027-01-01,P1,{forecast},forecast
    2027-01-01,*,8,measured
    2027-01-01,*,4,forecast
    """)
  expect all.on(day(1), 0) == expected
  expect all.on(day(1), 1) == Reading { celsius: 8, source: :measured }
}

test "an empty cell, a missing day and another pen's day have no temperature" {
  all = temperatures_of("2027-01-01,P1,,measured\n2027-01-03,P2,8,measured")
  expect all.on(day(each(1, 2, 3)), 0) is none
}

test "a temperature that can't be right is refused" {
  expect problem_with("2027-01-01,P1,{each(48, -99)},measured")
    == "temperatures.csv, line 2: temp_c must be -5 to 35"
  expect problem_with("2027-01-01,P3,8,measured")
    == "temperatures.csv, line 2: pen P3 isn't in pens.csv"
  expect problem_with("2027-01-01,P1,8,measured\n2027-01-01,P1,9,measured")
    == "temperatures.csv, line 3: pen P1 already has a measured temperature on 2027-01-01"
}
