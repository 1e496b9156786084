// Plays the farm's records forward, a day at a time.
import time { Date }
import ./calendar
import ./events { Events, Harvest }
import ./farm { Farm }
import ./pen_dates
import ./playback { Run }
import ./queue { Queue }
import ./replay { Plan, Replay, Taking }
import ./roster { PenId }
import ./status { Status }
import ./stock { Count }
import ./temperatures { Reading, Temperatures }

// The fish that a harvest took.
pub data Taken { harvest: Harvest, fish: Count, kilograms: F64 }

pub spec fn Taken.taking(self) -> Taking {
  Taking { place: @harvest.place, kind: @harvest.kind, fish: @fish }
}

// One pen on one day. The fish and their weight are as they stand after the day's transfers, and
// before its harvests, deaths and growth.
pub data Day {
  date: Date,
  fish: Count,
  kilograms: F64,
  days_without_growth: Size,  // The most earlier days' growth that any fish's weight lacks.
  temperature: Reading?,
  harvests: List<Taken>,
  deaths: Count,
  feed_kilograms: F64?,  // For the fish that aren't harvested. It's unknown with no temperature.
  is_beyond_table: Bool,
  status: Status,
}

pub fn Day.mean_grams(self) -> F64 { stock.mean_grams(@kilograms, @fish) }

pub fn Day.has_planned_harvest(self) -> Bool {
  @harvests.any(taken => taken.harvest.kind is :planned)
}

pub fn Day.harvested(self) -> Int { @harvests.sum(taken => taken.fish) }

pub fn Day.ends_empty(self) -> Bool { @fish == @harvested() + @deaths }

// This ends the pen's cycle, even if the day's deaths take the last of its fish.
pub fn Day.is_harvested_out(self) -> Bool { not @harvests.is_empty() and @ends_empty() }

// The fish that are in the pen as the day ends.
pub spec fn Day.survivors(self) -> Int { @fish - @harvests.sum(taken => taken.fish) - @deaths }

// The day's temperature, counts, harvests and status are the ones that the records give this pen.
pub spec fn Day.agrees_with(self, replay: Replay, id: PenId) -> Bool {
  pen = replay.at_noon(id, @date)
  @temperature == replay.temperatures.on(@date, id)
    and @fish == pen.fish
    and @days_without_growth == pen.days_without_growth
    and @harvests.map(taken => taken.taking()) == replay.takings(pen, id, @date)
    and @survivors() == replay.surviving(replay.harvested(pen, id, @date), id, @date).fish
    and @status.fits(pen.fish, replay.debts(id, @date))
}

pub spec fn Day.has_done_harvests(self, farm: Farm, id: PenId) -> Bool {
  every record in farm.events_on(@date).harvests {
    if record.pen == id and record.kind is :done {
      any taken in @harvests { taken.harvest.place == record.place }
    }
  }
}

// All that `project` promises of a row, in this order:
// - It agrees with the records, so it's clear just when it has fish and none is in withdrawal.
// - No dose of that day is lost on an empty pen.
// - No done harvest is left out.
// - A planned harvest never takes fish from a blocked pen.
// - If it's clear, it's marked just when the `measured` temperatures alone wouldn't clear it, with
//   the same harvests.
pub spec fn Day.is_right(self, replay: Replay, measured: Temperatures, id: PenId) -> Bool {
  opaque

  is_clear_as_measured = Replay { ..replay, temperatures: measured }.is_clear(id, @date)
  @agrees_with(replay, id)
    and replay.doses_reach_fish(id, @date)
    and @has_done_harvests(replay.farm, id)
    and (@status.allows_harvest() or not @has_planned_harvest())
    and (@status is :clear_on_forecast) == (@status.allows_harvest() and not is_clear_as_measured)
}

pub data Outlook {
  pen: Text,
  starting_count: Date?,
  first_course_end: Date?,  // The earliest last dose.
  days: List<Day> = [],     // Every date of the farm's period, in order.
}

// On such a date the pen's row is empty, but its temperature counts for the starting count's fish.
pub fn Outlook.is_between_dose_and_count(self, date: Date) -> Bool {
  @first_course_end is some(dosed) and @starting_count is some(counted) and dosed < date < counted
}

// The lists are by pen. `queues` has the planned harvests that were never made.
pub data Projection { outlooks: List<Outlook>, queues: List<Queue>, plan: ProofOnly<Plan> }

// The farm's records, with the planned harvests on the days that this projection has them.
pub spec fn Projection.replay(self, farm: Farm) -> Replay {
  Replay { farm, temperatures: farm.temperatures, plan: @plan }
}

pub fn project(farm: Farm) -> Projection {
  // Each pen is reported under its own name, on every date of the period.
  claim if succeeds { result.outlooks.size == farm.roster.entries.size }
  claim if succeeds {
    spec (first, last) = farm.period()
    every id, outlook in result.outlooks {
      outlook.pen == farm.roster.entries[id].pen and has_dates(outlook.days, first.through(last))
    }
  }

  claim if succeeds {
    spec (first, last) = farm.period()
    every at, date in first.through(last) { adds_up(farm, result.outlooks, at, date) }
  }

  // Every row follows from the records. See also one_fish.stet and outcome.list.
  claim if succeeds {
    spec measurements = farm.temperatures.measured_only()
    every id, outlook in result.outlooks {
      every day in outlook.days { day.is_right(result.replay(farm), measurements, id) }
    }
  }

  starting_counts = pen_dates.starting_counts(farm)
  var outlooks = List.filled_by(farm.roster.entries.size, id => Outlook {
    pen: farm.roster.name(id),
    starting_count: starting_counts[id],
    first_course_end: farm.courses[id].map(course => course.last_dose).min(),
  })

  var queues = List.filled(outlooks.size, Queue.new())

  // A second run, on measured days alone, shows which clear days depend on a forecast.
  measured = farm.temperatures.measured_only()
  var run = Run.new(farm, farm.temperatures)
  var measured_run = Run.new(farm, measured)
  (first, last) = farm.period()
  dates = first.through(last)
  proof calendar.lists_each_day(first, last)
  for at, date in dates {
    invariant every id, outlook in outlooks {
      outlook.pen == farm.roster.entries[id].pen and has_dates(outlook.days, dates[..at])
    }

    invariant every id, outlook in outlooks {
      every day in outlook.days { day.is_right(run.replay(), measured, id) }
    }

    invariant identical(run.replay(), Replay {
      farm,
      temperatures: farm.temperatures,
      plan: run.plan,
    })

    invariant identical(measured_run.replay(), Replay { ..run.replay(), temperatures: measured })
    invariant run.fish() == survivors(outlooks, at - 1)
    invariant every past in 0..at { adds_up(farm, outlooks, past, dates[past]) }
    invariant if at < dates.size {
      run.is_ready_for(dates[at]) and measured_run.is_ready_for(dates[at])
    }

    // The rows so far are from earlier dates, so today's planned harvests leave them right.
    prove every outlook in outlooks {
      every day in outlook.days { day.date < date }
    } by {
      calendar.lists_in_order(first, last, date)
    }

    events = farm.events.get(date) else Events {}
    days = play(edit run, edit measured_run, edit queues, date, events)
    add_days(edit outlooks, days, proof_only(at))
  }

  Projection { outlooks, queues, plan: run.plan }
}

// Returns the day's row for each pen. Both runs make the harvests that `run` is ready for.
fn play(
  edit run: Run,
  edit measured_run: Run,
  edit queues: List<Queue>,
  date: Date,
  events: Events,
) -> List<Day> {
  spec earlier = (old run).replay()
  spec measured = (old measured_run).replay().temperatures

  proved require identical(events, earlier.farm.events_on(date)),
    run.pens.size == measured_run.pens.size
  proved require identical(measured_run.replay(), Replay { ..earlier, temperatures: measured })
  proved require run.is_ready_for(date), measured_run.is_ready_for(date)

  claim if succeeds {
    identical(run.replay(), Replay { ..earlier, plan: run.plan })
      and identical(measured_run.replay(), Replay { ..run.replay(), temperatures: measured })
  }

  claim if succeeds { result.size == run.pens.size }
  claim if succeeds {
    every id, day in result {
      day.date == date and day.is_right(run.replay(), measured, id)
    }
  }

  // The earlier rows are still right, now that the plan has this day too.
  claim if succeeds {
    every id: PenId {
      every day: Day {
        if day.date < date and day.is_right(earlier, measured, id) {
          day.is_right(run.replay(), measured, id)
        }
      }
    }
  }

  claim if succeeds {
    result.sum(day => day.fish) == (old run).fish() + events.stockings.sum(row => row.count)
      and result.sum(day => day.survivors()) == run.fish()
  }

  claim every next: Date {
    if succeeds and calendar.day_before(next) == date and not earlier.farm.starts_by(next) {
      run.is_ready_for(next) and measured_run.is_ready_for(next)
    }
  }

  run.start_day(date, events)
  planned = choose_planned(edit queues, events, run)
  var days = run.finish_day(date, events, planned)
  for id, day in days { queues[id].end_day(day) }

  spec unmarked = days
  prove every day in days { day.status.allows_harvest() or not day.has_planned_harvest() }
  prove every id, day in days { day.has_done_harvests(earlier.farm, id) } by {
    done_are_listed(day, run.replay(), id)
  }

  prove every id in 0..days.size { run.replay().doses_reach_fish(id, date) } by {
    earlier.keeps_past(date, planned, id, date, 0)
  }

  measured_run.start_day(date, events)
  measured_days = measured_run.finish_day(date, events, planned)
  prove identical(measured_run.replay(), Replay { ..run.replay(), temperatures: measured })
  prove every id, day in measured_days {
    day.status.allows_harvest() == measured_run.replay().is_clear(id, date)
  }

  mark_forecasts(edit days, measured_days)
  prove every id, day in days { day.is_right(run.replay(), measured, id) }
  prove every id: PenId {
    every day: Day {
      if day.date < date and day.is_right(earlier, measured, id) {
        day.is_right(earlier.with_planned(date, planned), measured, id)
      }
    }
  } by {
    stays_right(day, earlier, measured, id, date, planned)
  }

  prove days.sum(day => day.fish) == unmarked.sum(day => day.fish)
  prove days.sum(day => day.survivors()) == unmarked.sum(day => day.survivors())
  days
}

proof fn done_are_listed(day: Day, replay: Replay, id: PenId) {
  require day.agrees_with(replay, id)
  claim day.has_done_harvests(replay.farm, id)
}

proof fn stays_right(
  day: Day,
  replay: Replay,
  measured: Temperatures,
  id: PenId,
  today: Date,
  planned: [Harvest?],
) {
  claim if day.date < today and day.is_right(replay, measured, id) {
    day.is_right(replay.with_planned(today, planned), measured, id)
  }

  if day.date < today {
    moves = replay.move_count(day.date)
    as_measured = Replay { ..replay, temperatures: measured }
    replay.keeps_past(today, planned, id, day.date, 0)
    replay.keeps_past(today, planned, id, day.date, moves)
    replay.keeps_departed(today, planned, id, day.date, moves)
    as_measured.keeps_past(today, planned, id, day.date, moves)
    as_measured.keeps_departed(today, planned, id, day.date, moves)
    prove identical(
      replay.with_planned(today, planned).harvests(id, day.date),
      replay.harvests(id, day.date),
    )
  }
}

// Puts the day's planned harvests in line, and returns the one that goes ahead in each pen.
fn choose_planned(edit queues: List<Queue>, events: Events, run: Run) -> List<Harvest?> {
  claim every id, harvest in result { harvest is none or run.status(id).allows_harvest() }

  for harvest in events.harvests {
    if harvest.kind is :planned { queues[harvest.pen].join(harvest) }
  }

  // Working out a blocked pen's status is slow, and few pens have a harvest waiting.
  List.filled_by(queues.size, id => if queues[id].waiting.is_empty() {
    none
  } else {
    queues[id].ready(run.status(id), run.pens[id].stock)
  })
}

fn mark_forecasts(edit days: List<Day>, measured_days: [Day]) {
  require days.size == measured_days.size
  claim days.size == old days.size
  claim every id, day in old days {
    spec needs_forecast = day.status is :clear and not measured_days[id].status.allows_harvest()
    spec status: Status = if needs_forecast { :clear_on_forecast } else { day.status }
    identical(days[id], Day { ..day, status })
  }

  for id, edit day in days {
    if day.status is :clear and not measured_days[id].status.allows_harvest() {
      day.status = :clear_on_forecast
    }
  }
}

// Gives each pen its row for day number `at`.
fn add_days(edit outlooks: List<Outlook>, take days: List<Day>, at: ProofOnly<Int>) {
  proved require days.size == outlooks.size, every outlook in outlooks { outlook.days.size == at }
  claim outlooks.size == old outlooks.size
  claim every id, outlook in old outlooks {
    outlooks[id].pen == outlook.pen
      and identical(outlooks[id].days, outlook.days + [(old days)[id]])
  }

  claim fish_on(outlooks, at) == (old days).sum(day => day.fish)
  claim survivors(outlooks, at) == (old days).sum(day => day.survivors())
  claim every past in -1..at {
    fish_on(outlooks, past) == fish_on(old outlooks, past)
      and survivors(outlooks, past) == survivors(old outlooks, past)
  }

  for id, day in take days { outlooks[id].days.push(day) }
}

pub spec fn has_dates(days: [Day], dates: [Date]) -> Bool {
  days.size == dates.size and every at, day in days { day.date == dates[at] }
}

// The farm has the fish that were neither dead nor harvested the night before, and those stocked
// since, and no others.
pub spec fn adds_up(farm: Farm, outlooks: [Outlook], at: Int, date: Date) -> Bool {
  stocked = farm.events_on(date).stockings.sum(stocking => stocking.count)
  fish_on(outlooks, at) == survivors(outlooks, at - 1) + stocked
}

// These add up one day's rows for all of the pens. Before the first day there are none.
pub spec fn fish_on(outlooks: [Outlook], at: Int) -> Int {
  outlooks.sum(outlook => if outlook.days.get(at) is some(day) { day.fish } else { 0 })
}

pub spec fn survivors(outlooks: [Outlook], at: Int) -> Int {
  outlooks.sum(outlook => if outlook.days.get(at) is some(day) { day.survivors() } else { 0 })
}
