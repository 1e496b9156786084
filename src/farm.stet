// Everything that the manager supplies, checked and arranged by date.
import time { Date }
import ./course { Course }
import ./events { Events }
import ./growth { GrowthTable }
import ./roster { PenId, Roster }
import ./sheet { Problem, Sheet }
import ./temperatures { Temperatures }
import ./timeline

pub data Farm {
  roster: Roster,
  events: Map<Date, Events>,
  courses: List<List<Course>>,  // By pen.
  temperatures: Temperatures,
  growth: GrowthTable,
}

pub spec fn Farm.events_on(self, date: Date) -> Events { @events.get(date) else Events {} }

// `text_of` returns a file's contents. `exists` is asked only of a file that may be left out.
pub fn Farm.read<E>(text_of: fn(Sheet) -> Text fails E, exists: fn(Sheet) -> Bool fails E) -> Farm {
  claim if succeeds { not timeline.has_jump(result) }

  roster = Roster.read(text_of(:pens))
  events = Events.read_by_date(text_of, exists, roster)
  courses = Course.read_by_pen(text_of(:treatments), roster)
  temperatures = Temperatures.read(text_of(:temperatures), roster)
  farm = Farm { roster, events, courses, temperatures, growth: GrowthTable.read(text_of(:growth)) }
  timeline.check_jumps(farm)
  farm
}

// Nothing happens to any fish before `first`.
pub spec fn Farm.starts_by(self, first: Date) -> Bool {
  every date, _ in @events { first <= date } and every courses in @courses {
    every course in courses { first <= course.first_dose }
  }
}

// Every record, of any kind, is from before `last`.
pub spec fn Farm.ends_before(self, last: Date) -> Bool {
  every date, _ in @events { date < last }
    and every courses in @courses {
      every course in courses { course.last_dose < last }
    }
    and every date: Date {
      every pen: PenId { date < last or @temperatures.on(date, pen) is none }
    }
}

// Returns the first and last dates to project. The last is the day after the last record, when
// fish that cleared on that record's temperature can be harvested.
pub fn Farm.period(self) -> (Date, Date) {
  claim if succeeds {
    result.0 < result.1 and @starts_by(result.0) and @ends_before(result.1)
  }

  claim if succeeds {
    every date: Date { @starts_by(date) == (date <= result.0) }
  }

  var dates = @events.keys()
  for pen, courses in @courses {
    invariant every date, _ in @events { dates.has(date) }
    invariant every start: Date {
      if @starts_by(start) {
        every date in dates { start <= date }
      }
    }

    invariant every done in 0..pen {
      every course in @courses[done] {
        dates.has(course.first_dose) and dates.has(course.last_dose)
      }
    }

    dates.append(courses.map(course => course.first_dose))
    dates.append(courses.map(course => course.last_dose))
  }

  first = dates.min() else panic("a farm has some stock")
  prove @starts_by(first)
  if @temperatures.last_date() is some(date) { dates.push(date) }
  last = dates.max() else panic("a farm has some stock")
  end = last.plus_days(1) else fail Problem { message: "a record's date is too late: {last}" }
  prove last < end
  prove every date in dates { date < end }
  (first, end)
}

// The pen is stocked on `date`, and no fish came to it before that.
pub spec fn Farm.is_starting_count(self, pen: PenId, date: Date) -> Bool {
  @events_on(date).stocks(pen)
    and every other, events in @events { other >= date or not events.fills(pen) }
}

// The pen has a row in deaths.csv on `date` or later.
pub spec fn Farm.records_deaths(self, pen: PenId, date: Date) -> Bool {
  any other, events in @events { other >= date and events.has_deaths(pen) }
}
