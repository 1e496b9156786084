// Applies one day's records to the pens.
import time { Date }
import ./farm { Events, Farm, Transfer }
import ./pen { Pen, transfer }
import ./projection { Day }
import ./roster { PenId }
import ./sheet { Problem }
import ./status { Status }
import ./stock { Count }
import ./temperatures { Temperatures }
import ./withdrawal { Ledger }

// The lists are by pen.
pub type Run {
  farm: read Farm,
  temperatures: read Temperatures,
  pub readonly pens: List<Pen>,
  departed: List<Ledger> = [],  // The holds of the fish that have left today.
  starting_count: List<Date?>,
  last_death_record: List<Date?>,
}

pub fn Run.new(farm: Farm, temperatures: Temperatures) -> Run {
  Run {
    farm,
    temperatures,
    pens: List.filled(farm.roster.entries.size, Pen.empty()),
    starting_count: farm.starting_counts(),
    last_death_record: farm.last_death_records(),
  }
}

pub spec fn Run.fish(self) -> Int { @pens.sum(pen => pen.stock.fish) }

pub fn Run.start_day(edit self, date: Date, events: Events) {
  claim if succeeds {
    @fish() == (old self).fish() + events.stockings.sum(stocking => stocking.count)
  }

  @add_stock(events)

  // The records don't say whether a dose came before or after a transfer, so it counts both for
  // the fish that leave and for those that arrive.
  @dose_pens(date, events)
  @make_transfers(date, events)
}

fn Run.add_stock(edit self, events: Events) {
  claim @fish() == (old self).fish() + events.stockings.sum(stocking => stocking.count)

  for stocking in events.stockings {
    @pens[stocking.pen].add_fish(stocking.group, stocking.count, stocking.grams)
  }
}

fn Run.dose_pens(edit self, date: Date, events: Events) {
  claim @fish() == (old self).fish()

  for id in 0..@pens.size {
    if @starting_count[id] == date { @catch_up(id, date) }
    @check_doses_reach_fish(id, date, events)
    @give_doses(id, date)
  }
}

fn Run.make_transfers(edit self, date: Date, events: Events) {
  claim @fish() == (old self).fish()

  @departed = List.filled(@pens.size, Ledger.new())
  for at, move in events.transfers {
    count = @count_to_move(move, later: events.transfers[at + 1..], events)
    @departed[move.from].add_all(@pens[move.from].ledger)
    @pens.edit_two(move.from, move.to, (from, to) => transfer(edit from, edit to, count))
    @give_doses(move.to, date)
  }
}

// The fish of a starting count were already in their pen, so its earlier doses and temperatures
// are theirs.
fn Run.catch_up(edit self, id: PenId, today: Date) {
  first_dose = @farm.courses[id].map(course => course.first_dose).min() else return
  for date in first_dose.through(today) {
    if date == today { break }
    @give_doses(id, date)
    @pens[id].count_degrees(@temperatures.on(date, id)?.celsius)
  }
}

// A dose in an empty pen means that a record is wrong, and that the treated fish are elsewhere.
fn Run.check_doses_reach_fish(self, id: PenId, date: Date, events: Events) {
  if @pens[id].stock.fish > 0 or events.transfers.any(move => move.to == id) { return }
  if @starting_count[id] is some(start) and date < start { return }  // See catch_up.
  course = @farm.courses[id].first_where(course => course.has_dose_on(date)) else return
  fail course.place.problem("pen {@farm.roster.name(id)} has no fish to dose on {date}")
}

fn Run.give_doses(edit self, id: PenId, date: Date) {
  for course in @farm.courses[id] {
    if course.has_dose_on(date) { @pens[id].dose(date, course.medicine, course.withdrawal) }
  }
}

fn Run.count_to_move(self, move: Transfer, later: [Transfer], events: Events) -> Count {
  fish = @pens[move.from].stock.fish
  name = @farm.roster.name(move.from)
  match move.amount {
    :exactly(count) => {
      if count <= fish { return count }
      fail move.place.problem("can't move {count} fish, as pen {name} has {fish} by then")
    }
    :all => {
      // The day's dead stay behind, unless the pen is refilled and they can come from those fish.
      is_refilled = later.any(next => next.to == move.from)
      dead = events.deaths.filter(deaths => deaths.pen == move.from and not is_refilled)
      count = fish - dead.sum(deaths => i128(deaths.count))
      if count > 0 { return Int(count) }
      fail move.place.problem("pen {name} has no live fish to move by then")
    }
  }
}

pub fn Run.finish_day(edit self, id: PenId, date: Date, events: Events) -> Day {
  require id < @pens.size
  claim if succeeds {
    result.date == date and result.fish == (old @pens)[id].stock.fish
  }

  claim if succeeds { @fish() == (old self).fish() - result.deaths }
  claim every other in 0..@pens.size { other == id or identical(@pens[other], (old @pens)[other]) }

  temperature = @temperatures.on(date, id)
  celsius = temperature?.celsius
  stock = @pens[id].stock
  kilograms = stock.kilograms()
  if not kilograms.is_finite() {
    fail Problem {
      message: "the fish in pen {@farm.roster.name(id)} are too heavy to count by {date}",
    }
  }

  growth = @farm.growth
  feed_kilograms = celsius.map(degrees => {
    stock.lots.sum(lot => lot.kilograms() * (growth.rates_for(lot.grams, degrees).feed / 100.0))
  })

  is_beyond_table =
    celsius is some(degrees) and stock.lots.any(lot => not growth.covers(lot.grams, degrees))
  fish = stock.fish
  status = Status.of(@pens[id], @departed[id])

  deaths = @remove_dead(id, date, events)
  if celsius is some(degrees) {
    @pens[id].grow(grams => grams * (1.0 + growth.rates_for(grams, degrees).growth / 100.0))
  }

  @pens[id].count_degrees(celsius)
  Day { date, fish, kilograms, temperature, deaths, feed_kilograms, is_beyond_table, status }
}

// Expected mortality takes over where a pen's records end, so that no death is counted twice.
fn Run.remove_dead(edit self, id: PenId, date: Date, events: Events) -> Count {
  entry = @farm.roster.entries[id]
  edit pen = @pens[id]
  is_recorded = @last_death_record[id] is some(last) and date <= last
  if not is_recorded { return pen.remove_expected_dead(entry.daily_mortality_pct) }

  before = pen.stock.fish
  for deaths in events.deaths {
    if deaths.pen != id { continue }
    if deaths.count > pen.stock.fish {
      fail deaths.place.problem(
        "{deaths.count} fish can't die, as pen {entry.pen} has {pen.stock.fish} by then"
      )
    }

    pen.remove_dead(deaths.count)
  }

  before - pen.stock.fish
}
