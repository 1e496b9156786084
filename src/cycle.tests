import ./helpers { Files, day, steady }
import ./harvest_check

// The water is at 10 °C for nine days.
fn treated(treatments: Str) -> Files { Files { treatments, temperatures: steady("*", 1, 9, 10) } }

fn earliest_date(days: [Day]) -> Date? {
  [cycle] = Cycle.split(days) else panic("these pens are never harvested out")
  cycle.earliest_harvest().map(earliest => earliest.day.date)
}

test "an untreated pen can be harvested from its starting count" {
  expect earliest_date(treated("").days()) == day(1)
}

test "the earliest harvest comes after the last block" {
  days = treated("P1,Slice,2027-01-01,2027-01-01,10\nP1,Slice,2027-01-06,2027-01-06,10").days()
  expect earliest_date(days) == day(8)
  expect harvest_check.day_for(days, day(4))?.status is some(:clear)
}

test "the last temperature can clear a pen for the day after it" {
  expect earliest_date(treated("P1,Slice,2027-01-01,2027-01-01,80").days()) == day(10)
}

test "a pen that outlasts the temperatures stays blocked for good" {
  days = treated("P1,Slice,2027-01-01,2027-01-01,80.001").days()
  expect earliest_date(days) is none
  expect harvest_check.day_for(days, day(100_000))?.status is some(:blocked(_))
}

test "a pen has no harvest once it's emptied, or before the records" {
  expect earliest_date(Files { ..treated(""), transfers: "2027-01-05,P1,P2,all" }.days()) is none
  expect harvest_check.day_for(treated("").days(), day(0)) is none
}
