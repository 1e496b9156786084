// Finds the dates on which each pen's rules change: its starting count, and its last record of
// deaths.
import time { Date }
import ./events { Events }
import ./farm { Farm }

// Returns the date of each pen's starting count. It has none if its first fish come by transfer.
pub fn starting_counts(farm: Farm) -> List<Date?> {
  claim result.size == farm.roster.entries.size
  claim every pen, start in result {
    every date: Date { (start == date) == farm.is_starting_count(pen, date) }
  }

  var dates = List<Date?>.filled(farm.roster.entries.size, none)

  // Going backward, each arrival replaces the later ones. A day's stocking precedes its transfers.
  busy_dates = farm.events.keys().sorted()
  for at, date in reverse busy_dates {
    invariant dates.size == farm.roster.entries.size
    invariant every pen, start in dates {
      every day: Date {
        (start == day)
          == (busy_dates[at..].has(day)
            and farm.events_on(day).stocks(pen)
            and every other in busy_dates[at..] {
              other >= day or not farm.events_on(other).fills(pen)
            })
      }
    }

    note_arrivals(farm.events[date], date, edit dates)
  }

  dates
}

fn note_arrivals(events: Events, date: Date, edit starts: List<Date?>) {
  claim starts.size == old starts.size
  claim every pen, start in starts {
    if events.stocks(pen) {
      start == date
    } else if events.fills(pen) {
      start is none
    } else {
      start == (old starts)[pen]
    }
  }

  for move in events.transfers { starts[move.to] = none }
  for stocking in events.stockings { starts[stocking.pen] = date }
}

// Returns the date of each pen's last row in deaths.csv.
pub fn last_death_records(farm: Farm) -> List<Date?> {
  claim result.size == farm.roster.entries.size
  claim every pen, record in result {
    every date: Date {
      (record is some(last) and date <= last) == farm.records_deaths(pen, date)
    }
  }

  var dates = List<Date?>.filled(farm.roster.entries.size, none)
  busy_dates = farm.events.keys().sorted()
  for at, date in busy_dates {
    invariant dates.size == farm.roster.entries.size
    invariant every pen, record in dates {
      if record is some(last) {
        busy_dates[..at].has(last) and farm.events_on(last).has_deaths(pen)
      }
    }

    invariant every pen, record in dates {
      every day in busy_dates[..at] {
        if farm.events_on(day).has_deaths(pen) { record is some(last) and day <= last }
      }
    }

    spec earlier = dates
    for deaths in farm.events[date].deaths { dates[deaths.pen] = date }
    prove every pen, record in dates {
      if farm.events_on(date).has_deaths(pen) { record == date } else { record == earlier[pen] }
    }
  }

  dates
}
