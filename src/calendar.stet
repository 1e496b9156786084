// What the proofs need to know about dates.
import time { Date, date_of_epoch_day, epoch_day }

// The number of dates before this one.
pub spec fn age(date: Date) -> Int {
  opaque

  claim result >= 0

  epoch_day(date) - epoch_day(Date { year: 0, month: 1, day: 1 })
}

pub spec fn day_before(date: Date) -> Date {
  opaque

  claim every other: Date {
    if other < date { other <= result < date and age(result) < age(date) }
  }

  date_of_epoch_day(epoch_day(date) - 1)
}

pub proof fn lists_each_day(first: Date, last: Date) {
  spec dates = first.through(last)
  claim if first <= last {
    dates.size > 0 and dates[0] == first and dates[dates.size - 1] == last
  } else {
    dates.size == 0
  }

  claim every at in 1..dates.size { first < dates[at] and dates[at - 1] == day_before(dates[at]) }
}

pub proof fn lists_in_order(first: Date, last: Date, date: Date) {
  spec dates = first.through(last)
  claim dates.has(date) == (first <= date <= last)
  claim every later in 0..dates.size {
    every at in 0..later { dates[at] < dates[later] }
  }
}
