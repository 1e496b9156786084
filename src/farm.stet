// Everything that the manager supplies, checked and arranged by date.
import time { Date, epoch_day }
import ./course { Course }
import ./events { Events }
import ./growth { GrowthTable }
import ./roster { PenId, Roster }
import ./sheet { Problem, Sheet }
import ./temperatures { Temperatures }
import ./timeline { Dated, has_date }

pub data Farm {
  roster: Roster,
  events: Map<Date, Events>,
  courses: List<List<Course>>,  // By pen.
  temperatures: Temperatures,
  growth: GrowthTable,
}

pub spec fn Farm.events_on(self, date: Date) -> Events { @events.get(date) else Events {} }

// Some row has this date, apart from a temperature that's left empty.
pub spec fn Farm.has_record_on(self, date: Date) -> Bool {
  events = @events_on(date)
  events.stockings.size + events.transfers.size + events.harvests.size + events.deaths.size > 0
    or @temperatures.has_row_on(date)
    or @starts_or_ends_course(date)
}

pub spec fn Farm.starts_or_ends_course(self, date: Date) -> Bool {
  any courses in @courses {
    any course in courses { course.first_dose == date or course.last_dose == date }
  }
}

// These are neighbors among the dates of the records, and are more than 180 days apart.
pub spec fn Farm.is_date_jump(self, early: Date, late: Date) -> Bool {
  @has_record_on(early)
    and @has_record_on(late)
    and epoch_day(late) - epoch_day(early) > 180
    and every date: Date { not (early < date < late and @has_record_on(date)) }
}

pub spec fn Farm.has_date_jump(self) -> Bool {
  any early: Date {
    any late: Date { @is_date_jump(early, late) }
  }
}

// `text_of` returns a file's contents. `exists` is asked only of a file that may be left out.
pub fn Farm.read<E>(text_of: fn(Sheet) -> Text fails E, exists: fn(Sheet) -> Bool fails E) -> Farm {
  claim if succeeds { not result.has_date_jump() }

  roster = Roster.read(text_of(:pens))
  events = Events.read_by_date(text_of, exists, roster)
  courses = Course.read_by_pen(text_of(:treatments), roster)
  temperatures = Temperatures.read(text_of(:temperatures), roster)
  farm = Farm { roster, events, courses, temperatures, growth: GrowthTable.read(text_of(:growth)) }
  farm.check_date_jumps()
  farm
}

fn Farm.check_date_jumps(self) {
  claim if succeeds { not @has_date_jump() }

  rows = @event_rows() + @course_rows() + @temperatures.dated_rows()
  prove every date: Date { has_date(rows, date) == @has_record_on(date) }
  timeline.check_jumps(rows)
  prove every early: Date {
    every late: Date { not @is_date_jump(early, late) }
  } by {
    timeline.has_neighbor(rows, early, late)
  }
}

fn Farm.event_rows(self) -> List<Dated> {
  claim every date: Date {
    has_date(result, date) == (@events_on(date).first_place() is not none)
  }

  @events.filter_map((date, events) => Dated { date, place: try events.first_place() })
}

fn Farm.course_rows(self) -> List<Dated> {
  claim every date: Date { has_date(result, date) == @starts_or_ends_course(date) }

  all = @courses.flat_map(courses => courses)
  all.map(course => Dated { date: course.first_dose, place: course.place })
    + all.map(course => Dated { date: course.last_dose, place: course.place })
}

// Nothing happens to any fish before `first`.
pub spec fn Farm.starts_by(self, first: Date) -> Bool {
  every date, _ in @events { first <= date } and every courses in @courses {
    every course in courses { first <= course.first_dose }
  }
}

// Every record, of any kind, is from before `last`.
pub spec fn Farm.ends_before(self, last: Date) -> Bool {
  every date, _ in @events { date < last }
    and every courses in @courses {
      every course in courses { course.last_dose < last }
    }
    and every date: Date {
      every pen: PenId { date < last or @temperatures.on(date, pen) is none }
    }
}

// Returns the first and last dates to project. The last is the day after the last record, when
// fish that cleared on that record's temperature can be harvested.
pub fn Farm.period(self) -> (Date, Date) {
  claim if succeeds {
    result.0 < result.1 and @starts_by(result.0) and @ends_before(result.1)
  }

  claim if succeeds {
    every date: Date { @starts_by(date) == (date <= result.0) }
  }

  var dates = @events.keys()
  for pen, courses in @courses {
    invariant every date, _ in @events { dates.has(date) }
    invariant every start: Date {
      if @starts_by(start) {
        every date in dates { start <= date }
      }
    }

    invariant every done in 0..pen {
      every course in @courses[done] {
        dates.has(course.first_dose) and dates.has(course.last_dose)
      }
    }

    dates.append(courses.map(course => course.first_dose))
    dates.append(courses.map(course => course.last_dose))
  }

  first = dates.min() else panic("a farm has some stock")
  prove @starts_by(first)
  if @temperatures.last_date() is some(date) { dates.push(date) }
  last = dates.max() else panic("a farm has some stock")
  end = last.plus_days(1) else fail Problem { message: "a record's date is too late: {last}" }
  prove last < end
  prove every date in dates { date < end }
  (first, end)
}

// The pen is stocked on `date`, and no fish came to it before that.
pub spec fn Farm.is_starting_count(self, pen: PenId, date: Date) -> Bool {
  @events_on(date).stocks(pen)
    and every other, events in @events { other >= date or not events.fills(pen) }
}

// Returns the date of each pen's starting count. It has none if its first fish come by transfer.
pub fn Farm.starting_counts(self) -> List<Date?> {
  claim result.size == @roster.entries.size
  claim every pen, start in result {
    every date: Date { (start == date) == @is_starting_count(pen, date) }
  }

  var dates = List<Date?>.filled(@roster.entries.size, none)

  // Going backward, each arrival replaces the later ones. A day's stocking precedes its transfers.
  busy_dates = @events.keys().sorted()
  for at, date in reverse busy_dates {
    invariant dates.size == @roster.entries.size
    invariant every pen, start in dates {
      every day: Date {
        (start == day)
          == (busy_dates[at..].has(day)
            and @events_on(day).stocks(pen)
            and every other in busy_dates[at..] {
              other >= day or not @events_on(other).fills(pen)
            })
      }
    }

    note_arrivals(@events[date], date, edit dates)
  }

  dates
}

fn note_arrivals(events: Events, date: Date, edit starts: List<Date?>) {
  claim starts.size == old starts.size
  claim every pen, start in starts {
    if events.stocks(pen) {
      start == date
    } else if events.fills(pen) {
      start is none
    } else {
      start == (old starts)[pen]
    }
  }

  for move in events.transfers { starts[move.to] = none }
  for stocking in events.stockings { starts[stocking.pen] = date }
}

// The pen has a row in deaths.csv on `date` or later.
pub spec fn Farm.records_deaths(self, pen: PenId, date: Date) -> Bool {
  any other, events in @events { other >= date and events.has_deaths(pen) }
}

// Returns the date of each pen's last row in deaths.csv.
pub fn Farm.last_death_records(self) -> List<Date?> {
  claim result.size == @roster.entries.size
  claim every pen, record in result {
    every date: Date {
      (record is some(last) and date <= last) == @records_deaths(pen, date)
    }
  }

  var dates = List<Date?>.filled(@roster.entries.size, none)
  busy_dates = @events.keys().sorted()
  for at, date in busy_dates {
    invariant dates.size == @roster.entries.size
    invariant every pen, record in dates {
      if record is some(last) {
        busy_dates[..at].has(last) and @events_on(last).has_deaths(pen)
      }
    }

    invariant every pen, record in dates {
      every day in busy_dates[..at] {
        if @events_on(day).has_deaths(pen) { record is some(last) and day <= last }
      }
    }

    spec earlier = dates
    for deaths in @events[date].deaths { dates[deaths.pen] = date }
    prove every pen, record in dates {
      if @events_on(date).has_deaths(pen) { record == date } else { record == earlier[pen] }
    }
  }

  dates
}
