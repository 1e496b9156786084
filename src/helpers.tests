import time { Date }

// Day 1 is 2027-01-01.
pub fn day(number: Int) -> Date {
  Date { year: 2026, month: 12, day: 31 }.plus_days(number) else panic("a test's day is nearby")
}
