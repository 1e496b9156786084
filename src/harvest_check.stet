// Answers whether one pen may be harvested on one date.
import time { Date }
import ./calendar
import ./course { Course }
import ./farm { Farm }
import ./cycle { Cycle }
import ./plain_pen { PlainPen }
import ./projection { Day, Outlook, has_dates, project }
import ./replay { Replay, dosed }
import ./roster { PenId }
import ./status { Status }
import ./wording { blockers, clearance, kilograms }

pub data Answer { status: Status, text: Text }

// Whether `days[at]` is the last of the days up to `date`.
pub spec fn is_latest(days: [projection.Day], at: Int, date: time.Date) -> Bool {
  0 <= at < days.size
    and days[at].date <= date
    and every later in at + 1..days.size { days[later].date > date }
}

// The last projected day up to `date` is clear.
pub spec fn allows(outlook: Outlook, date: Date) -> Bool {
  any at, day in outlook.days {
    is_latest(outlook.days, at, date) and day.status is :clear | :clear_on_forecast
  }
}

// That day is clear by measured days alone too.
pub spec fn allows_as_measured(outlook: Outlook, date: Date) -> Bool {
  any at, day in outlook.days { is_latest(outlook.days, at, date) and day.status is :clear }
}

pub fn answer(outlook: Outlook, date: Date) -> Answer {
  claim result.status.allows_harvest() == allows(outlook, date)
  claim (result.status is :clear) == allows_as_measured(outlook, date)

  subject = "Pen {outlook.pen} on {date}"
  no_fish = Answer { status: :empty, text: "{subject}: no fish on record.\n" }
  day = day_for(outlook.days, date) else return no_fish
  match day.status {
    :empty => no_fish
    :blocked(holds) => Answer {
      status: day.status,
      text: "{subject}: BLOCKED by {blockers(holds)}.\n{when_it_clears(outlook, day.date)}\n",
    }
    :clear | :clear_on_forecast => {
      size = "{day.fish.with_commas()} fish, {kilograms(day.kilograms)} kg"
      as_of = if day.date == date { "" } else { " as of {day.date}, where the projection ends" }
      text = "{subject}: {clearance(day.status)}, with {size}{as_of}.\n{growth_warning(day)}"
      Answer { status: day.status, text }
    }
  }
}

// Returns the day whose status holds on `date`, or none before the records begin. After they end
// there are no temperatures, so the last day's status stands.
pub fn day_for(days: [projection.Day], date: time.Date) -> read projection.Day? {
  claim (result is none) == every day in days { day.date > date }
  claim if result is some(day) {
    any at in 0..days.size { is_latest(days, at, date) and identical(day, days[at]) }
  }

  days.last_where(day => day.date <= date)
}

fn growth_warning(day: Day) -> Text {
  if day.days_without_growth == 0 { return "" }
  "Days without growth, for lack of a temperature: {day.days_without_growth}.\n"
}

fn when_it_clears(outlook: Outlook, date: Date) -> Text {
  cycle = Cycle.split(outlook.days).first_where(each => date <= each.last_day().date)
    else panic("every projected day is in a cycle")
  earliest = cycle.earliest_harvest() else return "The records give it no harvest date yet."
  "Its earliest harvest is {wording.harvest_date(earliest)}."
}

// A harvest is judged by what the records say of that pen on that date, or on the last date of the
// projection if it's later. None is allowed before the records begin.
pub proof fn follows_the_records(farm: Farm, id: PenId, date: Date) {
  claim if project(farm) returns projected
      and id < projected.outlooks.size
      and farm.period() returns (first, last) {
    spec replay = projected.replay(farm)
    allows(projected.outlooks[id], date) == (date >= first and replay.is_clear(id, min(date, last)))
  }

  if project(farm) returns projected
      and id < projected.outlooks.size
      and farm.period() returns (first, last) {
    finds_the_day(projected.outlooks[id], first, last, date)
  }
}

// It's allowed as measured just if the records also clear the pen with no forecast day counted.
pub proof fn needs_no_forecast(farm: Farm, id: PenId, date: Date) {
  claim if project(farm) returns projected
      and id < projected.outlooks.size
      and farm.period() returns (_, last) {
    spec measured = farm.temperatures.measured_only()
    spec replay = Replay { ..projected.replay(farm), temperatures: measured }
    allows_as_measured(projected.outlooks[id], date)
      == (allows(projected.outlooks[id], date) and replay.is_clear(id, min(date, last)))
  }

  if project(farm) returns projected
      and id < projected.outlooks.size
      and farm.period() returns (first, last) {
    finds_the_day(projected.outlooks[id], first, last, date)
  }
}

proof fn finds_the_day(outlook: Outlook, first: Date, last: Date, date: Date) {
  require first <= last, has_dates(outlook.days, first.through(last))
  claim every at, day in outlook.days {
    is_latest(outlook.days, at, date) == (day.date == min(date, last))
  }

  claim (date >= first) == any day in outlook.days { day.date == min(date, last) }

  // The period has each of its dates once, in order.
  calendar.lists_in_order(first, last, min(date, last))
}

// It's safe to judge a later date by the last one: after that, no debt can arise.
pub proof fn stays_paid(replay: Replay, id: PenId, last: Date, date: Date) {
  require replay.farm.ends_before(last), last <= date, replay.debts(id, last).is_empty()
  decreases calendar.age(date)
  claim replay.debts(id, date).is_empty()

  if last < date {
    yesterday = calendar.day_before(date)
    stays_paid(replay, id, last, yesterday)

    // Neither a harvest nor the night makes a debt.
    prove replay.harvested(replay.at_noon(id, yesterday), id, yesterday).all_debts().is_empty()
    prove replay.at_dawn(id, date).all_debts().is_empty()
    ended_courses_do_nothing(replay.at_dawn(id, date), replay.courses(id), date)
  }
}

proof fn ended_courses_do_nothing(pen: PlainPen, courses: [Course], date: Date) {
  require every course in courses { course.last_dose < date }
  claim dosed(pen, courses, date) == pen
}
