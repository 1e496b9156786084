import ./helpers { day, problem_from }

fn temperatures_of(rows: Str) -> Temperatures {
  roster = Roster.read("pen,daily_mortality_pct\nP1,0\nP2,0")
  Temperatures.read("date,pen,temp_c,source\n" + rows, roster)
}

test "a measurement beats a warmer forecast, and then a pen's own beats the farm's" {
  all = temperatures_of("""
    2027-01-01,P1,9,forecast
    2027-01-01,*,8,measured
    2027-01-01,P2,7,measured
    2027-01-02,P1,6,forecast
    2027-01-02,*,5,forecast
    """)
  expect all.on(day(1), 0) == Reading { celsius: 8, source: :measured }
  expect all.on(day(1), 1) == Reading { celsius: 7, source: :measured }
  expect all.on(day(2), 0) == Reading { celsius: 6, source: :forecast }
  expect all.on(day(2), 1) == Reading { celsius: 5, source: :forecast }
}

test "a pen's own forecast beats the farm's measurement only if it's colder" {
  (forecast, expected) = each(
    ("7.999", Reading { celsius: 7.999, source: :forecast }),
    ("-2", Reading { celsius: -2, source: :forecast }),
    ("8", Reading { celsius: 8, source: :measured }),
    ("", Reading { celsius: 8, source: :measured }),
  )
  all = temperatures_of("""
    2027-01-01,P1,,measured
    2027-01-01,P1,{forecast},forecast
    2027-01-01,*,8,measured
    2027-01-01,*,4,forecast
    """)
  expect all.on(day(1), 0) == expected
  expect all.on(day(1), 1) == Reading { celsius: 8, source: :measured }
}

test "an empty cell, a missing day and another pen's day have no temperature" {
  all = temperatures_of("2027-01-01,P1,,measured\n2027-01-03,P2,8,measured")
  expect all.on(day(each(1, 2, 3)), 0) is none
}

test "a gap's ends are the pen's own temperatures, chosen in the usual order" {
  all = temperatures_of("""
    2027-01-01,*,8,measured
    2027-01-01,P1,6,forecast
    2027-01-02,P2,1,measured
    2027-01-04,*,9,forecast
    """)
  expect all.on(day(2), 0) == Reading { celsius: 7, source: :estimate }
  expect all.on(day(2), 1) == Reading { celsius: 1, source: :measured }
  expect all.on(day(3), 1) == Reading { celsius: 5, source: :estimate }
  expect all.on(day(each(0, 5)), each(0, 1)) is none
  expect all.measured_only().on(day(3), each(0, 1)) is none
}

test "a gap is filled just when it's at most seven days long" {
  length = each(1..=16)
  all = temperatures_of("{day(0)},*,8,measured\n{day(length + 1)},*,8,measured")
  filled = day(-9).through(day(30)).filter(date => all.on(date, 0)?.source == :estimate)
  expect filled == if length <= 7 { day(1).through(day(length)) } else { [] }
}

test "there's no gap beyond the ends of the calendar" {
  all = temperatures_of("0000-01-02,*,8,measured\n9999-12-30,*,8,measured")
  expect all.on(Date { year: 0, month: 1, day: 1 }, 0) is none
  expect all.on(Date { year: 9999, month: 12, day: 31 }, 0) is none
}

test "a row can't give an estimate" {
  expect problem_from(() => temperatures_of("2027-01-01,P1,{each("8", "")},estimate"))
    == "temperatures.csv, line 2: source must be one of the allowed values (measured, forecast)"
}

test "a row with no temperature is the same as no row, unless a cell is wrong" {
  (date, is_date) =
    each(("2027-01-02", true), ("2072-01-02", true), ("2027-02-30", false), ("", false))
  (pen, is_pen) = each(("*", true), ("P1", true), ("P3", false), ("", false))
  source = each("measured", "forecast", "", " ", "estimate", "none", "null", "-")
  celsius = each("", " ", "8")
  others = "2027-01-01,*,10,measured\n2027-01-03,*,6,measured\n"
  row = "{date},{pen},{celsius},{source}"
  rows = "{others}{row}"

  has_source = source == "measured" or source == "forecast"
  is_right = is_date and is_pen and (has_source or (source.is_blank() and celsius.is_blank()))
  if is_right or row.split(',').all(cell => cell.is_blank()) {
    expect (temperatures_of(rows) == temperatures_of(others)) == celsius.is_blank()
  } else {
    expect problem_from(() => temperatures_of(rows)).starts_with("temperatures.csv, line 4: ")
  }
}

test "a temperature that can't be right is refused" {
  expect problem_from(() => temperatures_of("2027-01-01,P1,{each(48, -99)},measured"))
    == "temperatures.csv, line 2: temp_c must be -5 to 35"
  expect problem_from(() => temperatures_of("2027-01-01,P3,8,measured"))
    == "temperatures.csv, line 2: pen P3 isn't in pens.csv"
  expect problem_from(() => temperatures_of("2027-01-01,P1,8,measured\n2027-01-01,P1,9,measured"))
    == "temperatures.csv, line 3: pen P1 already has a measured temperature on 2027-01-01"
}
