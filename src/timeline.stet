// Catches a mistyped year, by the jump that it makes in the dates of the records.
import time { Date, epoch_day }
import ./sheet { Place, Problem }

const max_days_apart = 180

// A date, and a row that has it.
pub data Dated { date: Date, place: Place }

pub spec fn has_date(rows: [Dated], date: Date) -> Bool {
  any row in rows { row.date == date }
}

// Each date but the latest has another soon after it.
pub spec fn is_unbroken(rows: [Dated]) -> Bool {
  every row in rows { is_latest(rows, row.date) or is_followed(rows, row.date) }
}

spec fn is_latest(rows: [Dated], date: Date) -> Bool {
  every row in rows { row.date <= date }
}

spec fn is_followed(rows: [Dated], date: Date) -> Bool {
  any next in rows {
    date < next.date and epoch_day(next.date) - epoch_day(date) <= max_days_apart
  }
}

// Two dates that are too far apart have another between them.
pub proof fn has_neighbor(rows: [Dated], early: Date, late: Date) {
  require is_unbroken(rows)
  claim if has_date(rows, early)
      and has_date(rows, late)
      and epoch_day(late) - epoch_day(early) > max_days_apart {
    any row in rows { early < row.date < late }
  }
}

// Fails at the earliest two neighbors that are too far apart.
pub fn check_jumps(rows: [Dated]) {
  claim if succeeds { is_unbroken(rows) }

  in_order = rows.sorted_by(row => row.date)
  for at in 1..in_order.size {
    invariant every done in 0..min(at, in_order.size) {
      in_order[done].date == in_order[at - 1].date or is_followed(rows, in_order[done].date)
    }

    (early, late) = (in_order[at - 1], in_order[at])
    if late.date.day_number() - early.date.day_number() > max_days_apart {
      fail Problem {
        message: "{early.date} ({early.place.name()}) and {late.date} ({late.place.name()}) "
          + "are more than {max_days_apart} days apart, with no record between them. "
          + "If both dates are right, add temperatures between them.",
      }
    }
  }
}
