// What the records say is in any pen at any moment, worked out afresh from the start. Only claims
// use this, and it shares no code with the projection, apart from `Temperatures.on`.
import time { Date }
import ./calendar { age, day_before }
import ./course { Course }
import ./events { Deaths, Events, Harvest, Kind, Stocking, Transfer }
import ./farm { Farm }
import ./plain_pen { Debt, PlainPen }
import ./roster { PenId }
import ./sheet { Place }
import ./temperatures { Temperatures }

// For each date, the planned harvest that goes ahead in each pen, if there are fish to take.
pub type Plan = SpecMap<Date, List<Harvest?>>

// `temperatures` is the farm's, or just those that were measured. The replay knows no weights, so
// it's told which day each planned harvest falls on.
pub spec data Replay { farm: Farm, temperatures: Temperatures, plan: Plan }

// The pen as `date` begins.
pub spec fn Replay.at_dawn(self, id: PenId, date: Date) -> PlainPen {
  decreases (age(date), 0)

  if @farm.starts_by(date) { return PlainPen {} }
  yesterday = day_before(date)
  @ended(@after_moves(id, yesterday, @move_count(yesterday)), id, yesterday)
}

// The pen once it's been stocked and dosed, and the day's first `moves` transfers have been made.
pub spec fn Replay.after_moves(self, id: PenId, date: Date, moves: Int) -> PlainPen {
  decreases (age(date), 1 + max(moves, 0))

  events = @farm.events_on(date)
  move = events.transfers.get(moves - 1)
    else return @treated(stocked(@at_dawn(id, date), id, events.stockings), id, date)

  pen = @after_moves(id, date, moves - 1)
  source = @after_moves(move.from, date, moves - 1)
  count = number_moved(move, events.transfers[moves..], events, source.fish)
  if id == move.from { return pen.less(count) }
  if id == move.to { dosed(pen.joined_by(count, source), @courses(id), date) } else { pen }
}

// The pen as the day's row of the report shows it.
pub spec fn Replay.at_noon(self, id: PenId, date: Date) -> PlainPen {
  @after_moves(id, date, @move_count(date))
}

pub spec fn Replay.at_dusk(self, id: PenId, date: Date) -> PlainPen {
  @ended(@at_noon(id, date), id, date)
}

// The fish that left the pen in the day's first `moves` transfers.
pub spec fn Replay.departed(self, id: PenId, date: Date, moves: Int) -> PlainPen {
  decreases max(moves, 0)

  move = @farm.events_on(date).transfers.get(moves - 1) else return PlainPen {}
  earlier = @departed(id, date, moves - 1)
  if move.from != id { return earlier }
  pen = @after_moves(id, date, moves - 1)
  earlier.joined_by(pen.fish - @after_moves(id, date, moves).fish, pen)
}

// Everything that stands in the way of harvesting the pen on `date`.
pub spec fn Replay.debts(self, id: PenId, date: Date) -> [Debt] {
  @at_noon(id, date).all_debts() + @departed(id, date, @move_count(date)).debts
}

pub spec fn Replay.is_clear(self, id: PenId, date: Date) -> Bool {
  @at_noon(id, date).fish > 0 and @debts(id, date).is_empty()
}

pub spec fn Replay.move_count(self, date: Date) -> Int { @farm.events_on(date).transfers.size }

pub spec fn Replay.courses(self, id: PenId) -> [Course] {
  if id < @farm.courses.size { @farm.courses[id] } else { [] }
}

// A day with no temperature adds nothing, though an estimated frost subtracts.
pub spec fn Replay.warmth(self, id: PenId, date: Date) -> Int {
  reading = @temperatures.on(date, id) else return 0
  if reading.source is :estimate { min(reading.celsius.units, 0) } else { reading.celsius.units }
}

// Whatever is estimated for a day with no temperature, it brings no fish any closer to clearing.
pub proof fn Replay.missing_day_never_clears(self, id: PenId, date: Date) {
  claim if not @temperatures.is_given(date, id) { @warmth(id, date) <= 0 }
}

pub spec fn stocked(pen: PlainPen, id: PenId, rows: [Stocking]) -> PlainPen {
  claim result.days_without_growth == pen.days_without_growth

  row = rows.last() else return pen
  earlier = stocked(pen, id, rows[..rows.size - 1])
  if row.pen == id { earlier.stocked(row.group, row.count) } else { earlier }
}

pub spec fn dosed(pen: PlainPen, courses: [Course], date: Date) -> PlainPen {
  claim result.fish == pen.fish and result.days_without_growth == pen.days_without_growth

  course = courses.last() else return pen
  earlier = dosed(pen, courses[..courses.size - 1], date)
  if date < course.first_dose or date > course.last_dose { return earlier }
  earlier.dosed(date, course.medicine, course.withdrawal.units)
}

// Gives the day's doses. A starting count gets the pen's earlier ones first.
pub spec fn Replay.treated(self, pen: PlainPen, id: PenId, date: Date) -> PlainPen {
  caught_up = if @farm.is_starting_count(id, date) { @kept_until(pen, id, date) } else { pen }
  dosed(caught_up, @courses(id), date)
}

// These fish as `date` begins, if they've been in the pen since before its first dose.
pub spec fn Replay.kept_until(self, pen: PlainPen, id: PenId, date: Date) -> PlainPen {
  decreases age(date)
  claim result.days_without_growth == pen.days_without_growth

  if every course in @courses(id) { date <= course.first_dose } { return pen }
  yesterday = day_before(date)
  dosed(@kept_until(pen, id, yesterday), @courses(id), yesterday).warmed(@warmth(id, yesterday))
}

// If the pen is dosed on `date`, it has fish, or some are moved in, or they're yet to be counted.
pub spec fn Replay.doses_reach_fish(self, id: PenId, date: Date) -> Bool {
  every course in @courses(id) { date < course.first_dose or date > course.last_dose }
    or @after_moves(id, date, 0).fish > 0
    or any move in @farm.events_on(date).transfers { move.to == id }
    or any start: Date { date < start and @farm.is_starting_count(id, start) }
}

// The size of a transfer from a pen that has `fish`. `later` has the rest of that day's.
pub spec fn number_moved(move: Transfer, later: [Transfer], events: Events, fish: Int) -> Int {
  if move.amount is :exactly(count) { return count }
  is_refilled = any next in later { next.to == move.from }
  if is_refilled { fish } else { max(fish - recorded_dead(events.deaths, move.from), 0) }
}

pub spec fn recorded_dead(rows: [Deaths], id: PenId) -> Int {
  rows.sum(row => if row.pen == id { row.count } else { 0 })
}

// The pen's harvests on `date`, in the order that they happen.
pub spec fn Replay.harvests(self, id: PenId, date: Date) -> [Harvest] {
  done = @farm.events_on(date).harvests.filter(each => each.pen == id and each.kind is :done)
  if @planned(id, date) is some(harvest) { done + [harvest] } else { done }
}

pub spec fn Replay.planned(self, id: PenId, date: Date) -> Harvest? {
  if @plan.get(date) is some(by_pen) and id < by_pen.size { by_pen[id] } else { none }
}

pub spec fn Replay.harvested(self, pen: PlainPen, id: PenId, date: Date) -> PlainPen {
  after_harvests(pen, @harvests(id, date), recorded_dead(@farm.events_on(date).deaths, id))
}

pub spec fn Replay.takings(self, pen: PlainPen, id: PenId, date: Date) -> [Taking] {
  takings_of(pen, @harvests(id, date), recorded_dead(@farm.events_on(date).deaths, id))
}

// The pen after these harvests, on a day that has `dead` on record.
pub spec fn after_harvests(pen: PlainPen, harvests: [Harvest], dead: Int) -> PlainPen {
  claim result.fish <= pen.fish
  claim if result.fish > 0 { result.groups == pen.groups and result.debts == pen.debts }
  claim if result.fish > 0 { result.days_without_growth == pen.days_without_growth }

  harvest = harvests.last() else return pen
  earlier = after_harvests(pen, harvests[..harvests.size - 1], dead)
  count = number_harvested(harvest, earlier.fish - dead)
  if harvest.kind is :done { earlier.less_done(count, dead) } else { earlier.less_planned(count) }
}

// How many fish the record at `place` takes. A planned harvest that finds none doesn't happen.
pub spec data Taking { place: Place, kind: Kind, fish: Int }

pub spec fn takings_of(pen: PlainPen, harvests: [Harvest], dead: Int) -> [Taking] {
  claim every record in harvests {
    record.kind is :planned or any taking in result { taking.place == record.place }
  }

  claim every taking in result {
    any record in harvests { taking.kind == record.kind }
  }

  harvest = harvests.last() else return []
  earlier = harvests[..harvests.size - 1]
  fish = number_harvested(harvest, after_harvests(pen, earlier, dead).fish - dead)
  if harvest.kind is :planned and fish == 0 { return takings_of(pen, earlier, dead) }
  takings_of(pen, earlier, dead) + [Taking { place: harvest.place, kind: harvest.kind, fish }]
}

// The size of a harvest from a pen that has `live` fish besides the day's dead.
pub spec fn number_harvested(harvest: Harvest, live: Int) -> Int {
  :exactly(count) = harvest.amount else return max(live, 0)
  if harvest.kind is :done { count } else { min(count, max(live, 0)) }
}

pub spec fn Replay.surviving(self, pen: PlainPen, id: PenId, date: Date) -> PlainPen {
  if @farm.records_deaths(id, date) {
    return pen.less(recorded_dead(@farm.events_on(date).deaths, id))
  }

  entry = @farm.roster.entries.get(id) else return pen
  pen.thinned(entry.daily_mortality_pct.units)
}

pub spec fn Replay.grown(self, pen: PlainPen, id: PenId, date: Date) -> PlainPen {
  if @temperatures.on(date, id) is none { pen.without_growth() } else { pen }
}

pub spec fn Replay.ended(self, pen: PlainPen, id: PenId, date: Date) -> PlainPen {
  @grown(@surviving(@harvested(pen, id, date), id, date), id, date).warmed(@warmth(id, date))
}

pub spec fn Replay.with_planned(self, date: Date, planned: [Harvest?]) -> Replay {
  Replay { ..self, plan: @plan.with_entry(date, planned) }
}

// Choosing a day's planned harvests changes nothing that comes before them, so a plan can be made a
// day at a time.
pub proof fn Replay.keeps_past(
  self,
  today: Date,
  planned: [Harvest?],
  id: PenId,
  date: Date,
  moves: Int,
) {
  spec later = @with_planned(today, planned)

  require date <= today
  decreases (age(date), max(moves, 0))

  claim later.after_moves(id, date, moves) == @after_moves(id, date, moves)

  events = @farm.events_on(date)
  if events.transfers.get(moves - 1) is some(move) {
    @keeps_past(today, planned, id, date, moves - 1)
    @keeps_past(today, planned, move.from, date, moves - 1)
  } else {
    if not @farm.starts_by(date) {
      yesterday = day_before(date)
      @keeps_past(today, planned, id, yesterday, @move_count(yesterday))
    }

    prove later.at_dawn(id, date) == @at_dawn(id, date)
  }
}

pub proof fn Replay.keeps_departed(
  self,
  today: Date,
  planned: [Harvest?],
  id: PenId,
  date: Date,
  moves: Int,
) {
  require date <= today
  decreases max(moves, 0)
  claim @with_planned(today, planned).departed(id, date, moves) == @departed(id, date, moves)

  if moves > 0 {
    @keeps_departed(today, planned, id, date, moves - 1)
    @keeps_past(today, planned, id, date, moves - 1)
  }
}
