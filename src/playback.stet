// Applies one day's records to the pens.
import time { Date }
import ./calendar
import ./events { Events, Harvest, Transfer }
import ./farm { Farm }
import ./pen { Pen, transfer }
import ./pen_dates
import ./plain_pen { PlainPen }
import ./projection { Day, Taken }
import ./replay {
  Plan, Replay, after_harvests, dosed, number_harvested, number_moved, stocked, takings_of,
}
import ./roster { PenId }
import ./sheet { Problem }
import ./status { Status }
import ./stock { Count }
import ./temperatures { Temperatures }
import ./withdrawal { Celsius, Ledger, stand_for }

// The lists are by pen.
pub type Run {
  farm: read Farm,
  temperatures: read Temperatures,
  pub readonly pens: List<Pen>,
  departed: List<Ledger> = [],  // The holds of the fish that have left today.
  starting_count: List<Date?>,
  last_death_record: List<Date?>,
  pub readonly plan: ProofOnly<Plan> = proof_only(Plan()),  // As far as the run has come.
}
  claim every id, start in @starting_count {
    every date: Date { (start == date) == @farm.is_starting_count(id, date) }
  }
  claim every id, record in @last_death_record {
    every date: Date {
      (record is some(last) and date <= last) == @farm.records_deaths(id, date)
    }
  }

pub fn Run.new(farm: Farm, temperatures: Temperatures) -> Run {
  claim identical(result.replay(), Replay { farm, temperatures, plan: Plan() })
  claim result.pens.size == farm.roster.entries.size and result.fish() == 0
  claim every date: Date {
    if farm.starts_by(date) { result.is_ready_for(date) }
  }

  Run {
    farm,
    temperatures,
    pens: List.filled(farm.roster.entries.size, Pen.empty()),
    starting_count: pen_dates.starting_counts(farm),
    last_death_record: pen_dates.last_death_records(farm),
  }
}

pub spec fn Run.fish(self) -> Int { @pens.sum(pen => pen.stock.fish) }

pub spec fn Run.replay(self) -> Replay {
  Replay { farm: @farm, temperatures: @temperatures, plan: @plan }
}

spec fn Run.has(self, id: PenId, plain: PlainPen) -> Bool {
  id < @pens.size and @pens[id].matches(plain)
}

// The pen is as the records have it after the day's first `moves` transfers.
spec fn Run.is_at(self, id: PenId, date: Date, moves: Int) -> Bool {
  @has(id, @replay().after_moves(id, date, moves))
    and id < @departed.size
    and stand_for(@departed[id].holds, @replay().departed(id, date, moves).debts)
}

pub spec fn Run.is_ready_for(self, date: Date) -> Bool {
  opaque

  every id in 0..@pens.size { @has(id, @replay().at_dawn(id, date)) }
}

// The day's transfers have been made.
pub spec fn Run.is_at_noon(self, date: Date) -> Bool {
  opaque

  every id in 0..@pens.size { @is_at(id, date, @replay().move_count(date)) }
}

// No pen but this one has changed.
spec fn differ_only_at(pens: [Pen], earlier: [Pen], id: PenId) -> Bool {
  pens.size == earlier.size
    and every other, pen in pens { other == id or identical(pen, earlier[other]) }
}

// The pen's status, between `start_day` and `finish_day`.
pub fn Run.status(self, id: PenId) -> Status { Status.of(@pens[id], @departed[id]) }

// Plays the day up to its harvests.
pub fn Run.start_day(edit self, date: Date, events: Events) {
  proved require identical(events, @farm.events_on(date)), @is_ready_for(date)
  claim if succeeds { @is_at_noon(date) }
  claim if succeeds {
    @fish() == (old self).fish() + events.stockings.sum(stocking => stocking.count)
  }

  claim if succeeds {
    every id in 0..@pens.size { @replay().doses_reach_fish(id, date) }
  }

  @add_stock(date, events)

  // The records don't say whether a dose came before or after a transfer, so it counts both for
  // the fish that leave and for those that arrive.
  @dose_pens(date, events)
  @make_transfers(date, events)
}

fn Run.add_stock(edit self, date: Date, events: Events) {
  proved require every id in 0..@pens.size { @has(id, @replay().at_dawn(id, date)) }
  claim every id in 0..@pens.size {
    @has(id, stocked(@replay().at_dawn(id, date), id, events.stockings))
  }

  claim @fish() == (old self).fish() + events.stockings.sum(stocking => stocking.count)

  for at, stocking in events.stockings {
    invariant every id in 0..@pens.size {
      @has(id, stocked(@replay().at_dawn(id, date), id, events.stockings[..at]))
    }

    @pens[stocking.pen].add_fish(stocking.group, stocking.count, stocking.grams)
  }
}

fn Run.dose_pens(edit self, date: Date, events: Events) {
  proved require identical(events, @farm.events_on(date))
  proved require every id in 0..@pens.size {
    @has(id, stocked(@replay().at_dawn(id, date), id, events.stockings))
  }

  claim if succeeds {
    every id in 0..@pens.size { @has(id, @replay().after_moves(id, date, 0)) }
  }

  claim @fish() == (old self).fish()
  claim if succeeds {
    every id in 0..@pens.size { @replay().doses_reach_fish(id, date) }
  }

  for id in 0..@pens.size {
    // The pens before this one have had their doses, and the rest haven't been touched.
    invariant every done in 0..id { @has(done, @replay().after_moves(done, date, 0)) }
    invariant every other in id..@pens.size { identical(@pens[other], (old @pens)[other]) }

    if @starting_count[id] == date { @catch_up(id, date) }
    @give_doses(id, date)
    @check_doses_reach_fish(id, date, events)
  }
}

// The fish of a starting count were already in their pen, so its earlier doses and temperatures
// are theirs.
fn Run.catch_up(edit self, id: PenId, today: Date) {
  claim differ_only_at(@pens, old @pens, id) and @fish() == (old self).fish()
  claim every plain: PlainPen {
    if (old self).has(id, plain) { @has(id, @replay().kept_until(plain, id, today)) }
  }

  first_dose = @farm.courses[id].map(course => course.first_dose).min() else return
  dates = first_dose.through(today)
  prove any course in @replay().courses(id) { first_dose == course.first_dose }
  for at, date in dates {
    invariant every plain: PlainPen {
      if (old self).has(id, plain) {
        @has(id, @replay().kept_until(plain, id, dates.get(at) else today))
      }
    }

    if date == today { break }

    // The next date is one day on, so `kept_until` takes just one more step.
    spec next = dates.get(at + 1) else today
    prove calendar.day_before(next) == date and first_dose < next

    @give_doses(id, date)
    @pens[id].count_degrees(@temperatures.on(date, id)?.degree_days())
  }
}

fn Run.give_doses(edit self, id: PenId, date: Date) {
  claim differ_only_at(@pens, old @pens, id) and @fish() == (old self).fish()
  claim every plain: PlainPen {
    if (old self).has(id, plain) { @has(id, dosed(plain, @replay().courses(id), date)) }
  }

  for at, course in @farm.courses[id] {
    invariant every plain: PlainPen {
      if (old self).has(id, plain) { @has(id, dosed(plain, @farm.courses[id][..at], date)) }
    }

    if course.has_dose_on(date) { @pens[id].dose(date, course.medicine, course.withdrawal) }
  }
}

// A dose in an empty pen means that a record is wrong, and that the treated fish are elsewhere.
fn Run.check_doses_reach_fish(self, id: PenId, date: Date, events: Events) {
  proved require identical(events, @farm.events_on(date))
  proved require @has(id, @replay().after_moves(id, date, 0))
  claim succeeds == @replay().doses_reach_fish(id, date)

  if @pens[id].stock.fish > 0 or events.transfers.any(move => move.to == id) { return }
  if @starting_count[id] is some(start) and date < start { return }  // See catch_up.
  course = @farm.courses[id].first_where(course => course.has_dose_on(date)) else return
  fail course.place.problem("pen {@farm.roster.name(id)} has no fish to dose on {date}")
}

fn Run.make_transfers(edit self, date: Date, events: Events) {
  proved require identical(events, @farm.events_on(date))
  proved require every id in 0..@pens.size { @has(id, @replay().after_moves(id, date, 0)) }
  claim if succeeds {
    every id in 0..@pens.size { @is_at(id, date, events.transfers.size) }
  }

  claim @fish() == (old self).fish()

  @departed = List.filled(@pens.size, Ledger.new())
  for at in 0..events.transfers.size {
    invariant every id in 0..@pens.size { @is_at(id, date, at) }

    @make_transfer(date, events, at)
  }
}

fn Run.make_transfer(edit self, date: Date, events: Events, at: Size) {
  proved require identical(events, @farm.events_on(date))
  proved require every id in 0..@pens.size { @is_at(id, date, at) }
  claim if succeeds {
    every id in 0..@pens.size { @is_at(id, date, at + 1) }
  }

  claim @fish() == (old self).fish()

  move = events.transfers[at]
  count = @count_to_move(move, later: events.transfers[at + 1..], events)
  prove @is_at(move.from, date, at)
  @pens[move.from].add_holds_to(edit @departed[move.from])
  prove stand_for(@departed[move.from].holds, @replay().departed(move.from, date, at + 1).debts)
  @pens.edit_two(move.from, move.to, (from, to) => transfer(edit from, edit to, count))
  @give_doses(move.to, date)
  prove @is_at(move.from, date, at + 1)
  prove @is_at(move.to, date, at + 1)
}

fn Run.count_to_move(self, move: Transfer, later: [Transfer], events: Events) -> Count {
  require move.from < @pens.size
  claim if succeeds {
    result == number_moved(move, later, events, @pens[move.from].stock.fish)
  }

  fish = @pens[move.from].stock.fish
  name = @farm.roster.name(move.from)
  match move.amount {
    :exactly(count) => {
      if count <= fish { return count }
      fail move.place.problem("can't move {count} fish, as pen {name} has {fish} by then")
    }
    :all => {
      // The day's dead stay behind, unless the pen is refilled and they can come from those fish.
      is_refilled = later.any(next => next.to == move.from)
      count = if is_refilled { i128(fish) } else { fish - events.dead_in(move.from) }
      if count > 0 { return Int(count) }
      fail move.place.problem("pen {name} has no live fish to move by then")
    }
  }
}

// Returns the day's row for each pen. `planned` has the planned harvest that goes ahead in each.
pub fn Run.finish_day(edit self, date: Date, events: Events, planned: [Harvest?]) -> List<Day> {
  proved require identical(events, @farm.events_on(date)), @is_at_noon(date)
  claim identical(@replay(), (old self).replay().with_planned(date, planned))
  claim if succeeds { result.size == @pens.size }
  claim if succeeds {
    every id, day in result {
      day.status == (old self).status(id)
        and (planned[id] is not none or not day.has_planned_harvest())
    }
  }

  claim if succeeds {
    every id, day in result { day.date == date and day.agrees_with(@replay(), id) }
  }

  claim if succeeds {
    result.sum(day => day.fish) == (old self).fish()
      and result.sum(day => day.survivors()) == @fish()
  }

  claim every next: Date {
    if succeeds and calendar.day_before(next) == date and not @farm.starts_by(next) {
      @is_ready_for(next)
    }
  }

  @extend_plan(date, planned)
  spec noon = @pens
  var days = List<Day>()
  days.reserve(@pens.size)
  for id in 0..@pens.size {
    invariant days.size == id
    invariant every done, day in days { day.date == date and day.agrees_with(@replay(), done) }
    invariant every done, day in days {
      day.status == (old self).status(done)
        and (planned[done] is not none or not day.has_planned_harvest())
    }

    invariant every done in 0..id { @has(done, @replay().at_dusk(done, date)) }
    invariant every other in id..@pens.size { identical(@pens[other], noon[other]) }
    invariant days.sum(day => day.fish) == noon[..id].sum(pen => pen.stock.fish)
    invariant days.sum(day => day.survivors()) == @pens[..id].sum(pen => pen.stock.fish)

    days.push(@finish_pen(id, date, events, planned[id]))
  }

  days
}

// Only the proofs read the plan.
fn Run.extend_plan(edit self, date: Date, planned: [Harvest?]) {
  proved require @is_at_noon(date)
  claim identical(@replay(), (old self).replay().with_planned(date, planned))
  claim every id in 0..@pens.size { @is_at(id, date, @replay().move_count(date)) }

  spec earlier = @replay()
  spec moves = earlier.move_count(date)
  @plan = proof_only(@plan.with_entry(date, planned))
  prove every id in 0..@pens.size { @is_at(id, date, moves) } by {
    earlier.keeps_past(date, planned, id, date, moves)
    earlier.keeps_departed(date, planned, id, date, moves)
  }
}

fn Run.finish_pen(edit self, id: PenId, date: Date, events: Events, planned: Harvest?) -> Day {
  proved require identical(events, @farm.events_on(date))
  proved require identical(planned, @replay().planned(id, date))
  proved require @is_at(id, date, events.transfers.size)
  claim if succeeds { result.date == date and result.agrees_with(@replay(), id) }
  claim if succeeds { @has(id, @replay().at_dusk(id, date)) }
  claim if succeeds {
    result.status == (old self).status(id)
      and (planned is not none or not result.has_planned_harvest())
  }

  claim if succeeds {
    result.fish == (old @pens)[id].stock.fish and result.survivors() == @pens[id].stock.fish
  }

  claim differ_only_at(@pens, old @pens, id)

  temperature = @temperatures.on(date, id)
  celsius = temperature?.celsius

  // The row shows the pen as it is now, before the rest of the day changes it.
  fish = @pens[id].stock.fish
  kilograms = @weigh(id, date)
  days_without_growth = @pens[id].days_without_growth
  is_beyond_table = celsius is some(degrees) and @is_beyond_table(id, degrees)
  status = @status(id)

  harvests = @harvest(id, date, events, planned)
  feed_kilograms = celsius.map(degrees => @feed_kilograms(id, degrees))
  deaths = @remove_dead(id, date, events)
  @grow(id, celsius)
  @pens[id].count_degrees(temperature?.degree_days())
  Day {
    date,
    fish,
    kilograms,
    days_without_growth,
    temperature,
    harvests,
    deaths,
    feed_kilograms,
    is_beyond_table,
    status,
  }
}

fn Run.weigh(self, id: PenId, date: Date) -> F64 {
  kilograms = @pens[id].stock.kilograms()
  if kilograms.is_finite() { return kilograms }
  fail Problem {
    message: "the fish in pen {@farm.roster.name(id)} are too heavy to count by {date}",
  }
}

fn Run.is_beyond_table(self, id: PenId, celsius: Celsius) -> Bool {
  @pens[id].stock.lots.any(lot => not @farm.growth.covers(lot.grams, celsius))
}

fn Run.harvest(edit self, id: PenId, date: Date, events: Events, planned: Harvest?) -> List<Taken> {
  proved require id < @pens.size, identical(events, @farm.events_on(date))
  proved require identical(planned, @replay().planned(id, date))
  claim differ_only_at(@pens, old @pens, id)
  claim if succeeds {
    @pens[id].stock.fish == (old @pens)[id].stock.fish - result.sum(taken => taken.fish)
  }

  claim if succeeds and planned is none {
    every taken in result { taken.harvest.kind is :done }
  }

  claim every plain: PlainPen {
    if succeeds and (old self).has(id, plain) {
      @has(id, @replay().harvested(plain, id, date))
        and result.map(taken => taken.taking()) == @replay().takings(plain, id, date)
    }
  }

  var harvests = events.harvests.filter(each => each.pen == id and each.kind is :done)
  if planned is some(harvest) { harvests.push(harvest) }

  var made = List<Taken>()
  spec recorded = replay.recorded_dead(events.deaths, id)
  prove identical(harvests, @replay().harvests(id, date))
  for at, harvest in harvests {
    invariant every plain: PlainPen {
      if (old self).has(id, plain) {
        @has(id, after_harvests(plain, harvests[..at], recorded))
          and made.map(each => each.taking()) == takings_of(plain, harvests[..at], recorded)
      }
    }

    dead = events.dead_in(id)
    prove dead == recorded
    live = @pens[id].stock.fish - dead
    if harvest.kind is :planned and live <= 0 { continue }
    fish = @count_to_harvest(harvest, live)
    taken = match harvest.kind {
      :done => @pens[id].harvest_done(fish, dead)
      :planned => @pens[id].harvest_planned(fish)
    }

    made.push(Taken { harvest, fish, kilograms: taken.kilograms() })
  }

  made
}

// The pen has `live` fish besides the day's recorded dead.
fn Run.count_to_harvest(self, harvest: Harvest, live: i128) -> Count {
  claim if succeeds { result == number_harvested(harvest, live) and result <= live }

  name = @farm.roster.name(harvest.pen)
  if live <= 0 {
    fail harvest.place.problem("pen {name} has no live fish to harvest by then")
  }

  :exactly(count) = harvest.amount else return Int(live)
  if count <= live { return count }
  if harvest.kind is :planned { return Int(live) }
  fail harvest.place.problem("can't harvest {count} fish, as pen {name} has {live} alive by then")
}

fn Run.feed_kilograms(self, id: PenId, celsius: Celsius) -> F64 {
  lots = @pens[id].stock.lots
  lots.sum(lot => lot.kilograms() * (@farm.growth.rates_for(lot.grams, celsius).feed / 100.0))
}

// Expected mortality takes over where a pen's records end, so that no death is counted twice.
fn Run.remove_dead(edit self, id: PenId, date: Date, events: Events) -> Count {
  proved require id < @pens.size, identical(events, @farm.events_on(date))
  claim differ_only_at(@pens, old @pens, id)
  claim if succeeds {
    @fish() == (old self).fish() - result
      and @pens[id].stock.fish == (old @pens)[id].stock.fish - result
  }

  claim every plain: PlainPen {
    if succeeds and (old self).has(id, plain) { @has(id, @replay().surviving(plain, id, date)) }
  }

  entry = @farm.roster.entries[id]
  edit pen = @pens[id]
  is_recorded = @last_death_record[id] is some(last) and date <= last
  if not is_recorded { return pen.remove_expected_dead(entry.daily_mortality_pct) }

  before = pen.stock.fish
  for at, deaths in events.deaths {
    invariant before - pen.stock.fish == replay.recorded_dead(events.deaths[..at], id)
    invariant every plain: PlainPen {
      if (old self).has(id, plain) { pen.matches(plain.less(before - pen.stock.fish)) }
    }

    if deaths.pen != id { continue }
    if deaths.count > pen.stock.fish {
      fail deaths.place.problem(
        "{deaths.count} fish can't die, as pen {entry.pen} has {pen.stock.fish} by then"
      )
    }

    pen.remove_dead(deaths.count)
  }

  before - pen.stock.fish
}

fn Run.grow(edit self, id: PenId, celsius: Celsius?) {
  growth = @farm.growth
  if celsius is some(degrees) {
    @pens[id].grow(grams => grams * (1.0 + growth.rates_for(grams, degrees).growth / 100.0))
  } else {
    @pens[id].miss_growth()
  }
}
