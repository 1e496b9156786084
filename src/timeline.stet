// Catches a mistyped year, by the jump that it makes in the dates of the records.
import time { Date, epoch_day }
import ./farm { Farm }
import ./sheet { Place, Problem }

const max_days_apart = 180

// A date, and a row that has it.
pub data Dated { date: Date, place: Place }

pub spec fn has_date(rows: [Dated], date: Date) -> Bool {
  any row in rows { row.date == date }
}

// Some row has this date, apart from a temperature that's left empty.
spec fn has_record_on(farm: Farm, date: Date) -> Bool {
  events = farm.events_on(date)
  events.stockings.size + events.transfers.size + events.harvests.size + events.deaths.size > 0
    or farm.temperatures.has_row_on(date)
    or starts_or_ends_course(farm, date)
}

spec fn starts_or_ends_course(farm: Farm, date: Date) -> Bool {
  any courses in farm.courses {
    any course in courses { course.first_dose == date or course.last_dose == date }
  }
}

// These are neighbors among the dates of the records, and are more than 180 days apart.
spec fn is_jump(farm: Farm, early: Date, late: Date) -> Bool {
  has_record_on(farm, early)
    and has_record_on(farm, late)
    and epoch_day(late) - epoch_day(early) > 180
    and every date: Date { not (early < date < late and has_record_on(farm, date)) }
}

pub spec fn has_jump(farm: Farm) -> Bool {
  any early: Date {
    any late: Date { is_jump(farm, early, late) }
  }
}

pub fn check_jumps(farm: Farm) {
  claim if succeeds { not has_jump(farm) }

  rows = event_rows(farm) + course_rows(farm) + farm.temperatures.dated_rows()
  prove every date: Date { has_date(rows, date) == has_record_on(farm, date) }
  check_neighbors(rows)
  prove every early: Date {
    every late: Date { not is_jump(farm, early, late) }
  } by {
    has_neighbor(rows, early, late)
  }
}

fn event_rows(farm: Farm) -> List<Dated> {
  claim every date: Date {
    has_date(result, date) == (farm.events_on(date).first_place() is not none)
  }

  farm.events.filter_map((date, events) => Dated { date, place: try events.first_place() })
}

fn course_rows(farm: Farm) -> List<Dated> {
  claim every date: Date { has_date(result, date) == starts_or_ends_course(farm, date) }

  all = farm.courses.flat_map(courses => courses)
  all.map(course => Dated { date: course.first_dose, place: course.place })
    + all.map(course => Dated { date: course.last_dose, place: course.place })
}

// Each date but the latest has another soon after it.
spec fn is_unbroken(rows: [Dated]) -> Bool {
  every row in rows { is_latest(rows, row.date) or is_followed(rows, row.date) }
}

spec fn is_latest(rows: [Dated], date: Date) -> Bool {
  every row in rows { row.date <= date }
}

spec fn is_followed(rows: [Dated], date: Date) -> Bool {
  any next in rows {
    date < next.date and epoch_day(next.date) - epoch_day(date) <= max_days_apart
  }
}

// Two dates that are too far apart have another between them.
proof fn has_neighbor(rows: [Dated], early: Date, late: Date) {
  require is_unbroken(rows)
  claim if has_date(rows, early)
      and has_date(rows, late)
      and epoch_day(late) - epoch_day(early) > max_days_apart {
    any row in rows { early < row.date < late }
  }
}

// Fails at the earliest two neighbors that are too far apart.
fn check_neighbors(rows: [Dated]) {
  claim if succeeds { is_unbroken(rows) }

  in_order = rows.sorted_by(row => row.date)
  for at in 1..in_order.size {
    invariant every done in 0..min(at, in_order.size) {
      in_order[done].date == in_order[at - 1].date or is_followed(rows, in_order[done].date)
    }

    (early, late) = (in_order[at - 1], in_order[at])
    if late.date.day_number() - early.date.day_number() > max_days_apart {
      fail Problem {
        message: "{early.date} ({early.place.name()}) and {late.date} ({late.place.name()}) "
          + "are more than {max_days_apart} days apart, with no record between them. "
          + "If both dates are right, add temperatures between them.",
      }
    }
  }
}
