// Plays the farm's records forward, a day at a time.
import time { Date }
import ./farm { Events, Farm, Transfer }
import ./pen { Pen, transfer }
import ./roster { PenId }
import ./sheet { Problem }
import ./status { Status }
import ./stock { Count }
import ./temperatures { Reading, Temperatures }
import ./withdrawal { Ledger }

// One pen on one day. The fish and their weight are as they stand after the day's transfers, and
// before its deaths and growth.
pub data Day {
  date: Date,
  fish: Count,
  kilograms: F64,
  temperature: Reading?,
  deaths: Count,
  feed_kilograms: F64?,  // This is unknown on a day with no temperature.
  is_beyond_table: Bool,
  status: Status,
  rests_on_forecast: Bool = false,  // The pen is clear, but not by measured temperatures alone.
}

// `days` has every date of the farm's period, in order.
pub data Outlook { pen: Text, days: List<Day> }

pub fn project(farm: Farm) -> List<Outlook> {
  // Each pen is reported under its own name, on every date of the period.
  claim if succeeds { result.size == farm.roster.entries.size }
  claim if succeeds {
    spec (first, last) = farm.period()
    every id, outlook in result {
      outlook.pen == farm.roster.entries[id].pen and has_dates(outlook.days, first.through(last))
    }
  }

  claim if succeeds {
    spec (first, last) = farm.period()
    every at, date in first.through(last) { adds_up(farm, result, at, date) }
  }

  var outlooks = farm.roster.entries.map(entry => Outlook { pen: entry.pen, days: [] })

  // A second run, without the forecasts, shows which clear days depend on them.
  measured = farm.temperatures.without_forecasts()
  var run = Run.new(farm, farm.temperatures), measured_run = Run.new(farm, measured)
  (first, last) = farm.period()
  dates = first.through(last)
  for at, date in dates {
    invariant outlooks.size == farm.roster.entries.size
    invariant every id, outlook in outlooks {
      outlook.pen == farm.roster.entries[id].pen and has_dates(outlook.days, dates[..at])
    }

    invariant run.pens.size == outlooks.size and run.fish() == survivors(outlooks, at - 1)
    invariant every past in 0..at { adds_up(farm, outlooks, past, dates[past]) }

    events = farm.events.get(date) else Events {}
    run.start_day(date, events)
    measured_run.start_day(date, events)
    spec earlier = outlooks
    spec morning = run.pens
    for id in 0..outlooks.size {
      invariant outlooks.size == farm.roster.entries.size
      invariant every each, outlook in outlooks {
        outlook.pen == farm.roster.entries[each].pen
          and has_dates(outlook.days, dates[..if each < id { at + 1 } else { at }])
      }

      invariant run.pens.size == outlooks.size
      invariant every each in id..outlooks.size { identical(run.pens[each], morning[each]) }
      invariant every past in -1..at {
        fish_on(outlooks, past) == fish_on(earlier, past)
          and survivors(outlooks, past) == survivors(earlier, past)
      }

      invariant fish_on(outlooks, at) == morning[..id].sum(pen => pen.stock.fish)
      invariant survivors(outlooks, at) + morning[id..].sum(pen => pen.stock.fish) == run.fish()

      var day = run.finish_day(id, date, events)
      measured_day = measured_run.finish_day(id, date, events)
      day.rests_on_forecast = day.status is :clear and measured_day.status is not :clear
      outlooks[id].days.push(day)
    }
  }

  outlooks
}

pub spec fn has_dates(days: [Day], dates: [Date]) -> Bool {
  days.size == dates.size and every at, day in days { day.date == dates[at] }
}

// The farm has the fish that were alive the night before, and those stocked since, and no others.
pub spec fn adds_up(farm: Farm, outlooks: [Outlook], at: Int, date: Date) -> Bool {
  stocked = farm.events_on(date).stockings.sum(stocking => stocking.count)
  fish_on(outlooks, at) == survivors(outlooks, at - 1) + stocked
}

// These add up one day's rows for all of the pens. Before the first day there are none.
pub spec fn fish_on(outlooks: [Outlook], at: Int) -> Int {
  outlooks.sum(outlook => if outlook.days.get(at) is some(day) { day.fish } else { 0 })
}

pub spec fn survivors(outlooks: [Outlook], at: Int) -> Int {
  outlooks.sum(outlook => if outlook.days.get(at) is some(day) { day.fish - day.deaths } else { 0 })
}

// The lists are by pen.
type Run {
  farm: read Farm,
  temperatures: read Temperatures,
  pens: List<Pen>,
  departed: List<Ledger> = [],  // The holds of the fish that have left today.
  starting_count: List<Date?>,
  last_death_record: List<Date?>,
}

fn Run.new(farm: Farm, temperatures: Temperatures) -> Run {
  Run {
    farm,
    temperatures,
    pens: List.filled(farm.roster.entries.size, Pen.empty()),
    starting_count: farm.starting_counts(),
    last_death_record: farm.last_death_records(),
  }
}

spec fn Run.fish(self) -> Int { @pens.sum(pen => pen.stock.fish) }

fn Run.start_day(edit self, date: Date, events: Events) {
  claim if succeeds {
    @fish() == (old self).fish() + events.stockings.sum(stocking => stocking.count)
  }

  for stocking in events.stockings {
    @pens[stocking.pen].add_fish(stocking.group, stocking.count, stocking.grams)
  }

  // The records don't say whether a dose came before or after a transfer, so it counts both for
  // the fish that leave and for those that arrive.
  for id in 0..@pens.size {
    if @starting_count[id] == date { @catch_up(id, date) }
    @check_doses_reach_fish(id, date, events)
    @give_doses(id, date)
  }

  @departed = List.filled(@pens.size, Ledger.new())
  for at, move in events.transfers {
    count = @count_to_move(move, later: events.transfers[at + 1..], events)
    @departed[move.from].add_all(@pens[move.from].ledger)
    @pens.edit_two(move.from, move.to, (from, to) => transfer(edit from, edit to, count))
    @give_doses(move.to, date)
  }
}

// The fish of a starting count were already in their pen, so its earlier doses and temperatures
// are theirs.
fn Run.catch_up(edit self, id: PenId, today: Date) {
  first_dose = @farm.courses[id].map(course => course.first_dose).min() else return
  for date in first_dose.through(today) {
    if date == today { break }
    @give_doses(id, date)
    @pens[id].count_degrees(@temperatures.on(date, id)?.celsius)
  }
}

// A dose in an empty pen means that a record is wrong, and that the treated fish are elsewhere.
fn Run.check_doses_reach_fish(self, id: PenId, date: Date, events: Events) {
  if @pens[id].stock.fish > 0 or events.transfers.any(move => move.to == id) { return }
  if @starting_count[id] is some(start) and date < start { return }  // See catch_up.
  course = @farm.courses[id].first_where(course => course.has_dose_on(date)) else return
  fail course.place.problem("pen {@farm.roster.name(id)} has no fish to dose on {date}")
}

fn Run.give_doses(edit self, id: PenId, date: Date) {
  for course in @farm.courses[id] {
    if course.has_dose_on(date) { @pens[id].dose(date, course.medicine, course.withdrawal) }
  }
}

fn Run.count_to_move(self, move: Transfer, later: [Transfer], events: Events) -> Count {
  fish = @pens[move.from].stock.fish
  name = @farm.roster.name(move.from)
  match move.amount {
    :exactly(count) => {
      if count <= fish { return count }
      fail move.place.problem("can't move {count} fish, as pen {name} has {fish} by then")
    }
    :all => {
      // The day's dead stay behind, unless the pen is refilled and they can come from those fish.
      is_refilled = later.any(next => next.to == move.from)
      dead = events.deaths.filter(deaths => deaths.pen == move.from and not is_refilled)
      count = fish - dead.sum(deaths => i128(deaths.count))
      if count > 0 { return Int(count) }
      fail move.place.problem("pen {name} has no live fish to move by then")
    }
  }
}

fn Run.finish_day(edit self, id: PenId, date: Date, events: Events) -> Day {
  require id < @pens.size
  claim if succeeds {
    result.date == date and result.fish == (old @pens)[id].stock.fish
  }

  claim if succeeds { @fish() == (old self).fish() - result.deaths }
  claim every other in 0..@pens.size { other == id or identical(@pens[other], (old @pens)[other]) }

  temperature = @temperatures.on(date, id)
  celsius = temperature?.celsius
  stock = @pens[id].stock
  kilograms = stock.kilograms()
  if not kilograms.is_finite() {
    fail Problem {
      message: "the fish in pen {@farm.roster.name(id)} are too heavy to count by {date}",
    }
  }

  growth = @farm.growth
  feed_kilograms = celsius.map(degrees => {
    stock.lots.sum(lot => lot.kilograms() * (growth.rates_for(lot.grams, degrees).feed / 100.0))
  })

  is_beyond_table =
    celsius is some(degrees) and stock.lots.any(lot => not growth.covers(lot.grams, degrees))
  fish = stock.fish
  status = Status.of(@pens[id], @departed[id])

  deaths = @remove_dead(id, date, events)
  if celsius is some(degrees) {
    @pens[id].grow(grams => grams * (1.0 + growth.rates_for(grams, degrees).growth / 100.0))
  }

  @pens[id].count_degrees(celsius)
  Day { date, fish, kilograms, temperature, deaths, feed_kilograms, is_beyond_table, status }
}

// Expected mortality takes over where a pen's records end, so that no death is counted twice.
fn Run.remove_dead(edit self, id: PenId, date: Date, events: Events) -> Count {
  entry = @farm.roster.entries[id]
  edit pen = @pens[id]
  is_recorded = @last_death_record[id] is some(last) and date <= last
  if not is_recorded { return pen.remove_expected_dead(entry.daily_mortality_pct) }

  before = pen.stock.fish
  for deaths in events.deaths {
    if deaths.pen != id { continue }
    if deaths.count > pen.stock.fish {
      fail deaths.place.problem(
        "{deaths.count} fish can't die, as pen {entry.pen} has {pen.stock.fish} by then"
      )
    }

    pen.remove_dead(deaths.count)
  }

  before - pen.stock.fish
}
