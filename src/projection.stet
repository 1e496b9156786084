// Plays the farm's records forward, a day at a time.
import time { Date }
import ./calendar
import ./farm { Events, Farm }
import ./playback { Run }
import ./replay { Replay }
import ./roster { PenId }
import ./status { Status }
import ./stock { Count }
import ./temperatures { Reading }

// One pen on one day. The fish and their weight are as they stand after the day's transfers, and
// before its deaths and growth.
pub data Day {
  date: Date,
  fish: Count,
  kilograms: F64,
  temperature: Reading?,
  deaths: Count,
  feed_kilograms: F64?,  // This is unknown on a day with no temperature.
  is_beyond_table: Bool,
  status: Status,
  rests_on_forecast: Bool = false,  // The pen is clear, but not by measured temperatures alone.
}

// The day's temperature, counts and status are the ones that the records give this pen.
pub spec fn Day.agrees_with(self, replay: Replay, id: PenId) -> Bool {
  pen = replay.at_noon(id, @date)
  @temperature == replay.temperatures.on(@date, id)
    and @fish == pen.fish
    and @fish - @deaths == replay.surviving(pen, id, @date).fish
    and @status.fits(pen.fish, replay.debts(id, @date))
}

// `days` has every date of the farm's period, in order.
pub data Outlook { pen: Text, days: List<Day> }

pub fn project(farm: Farm) -> List<Outlook> {
  // Each pen is reported under its own name, on every date of the period.
  claim if succeeds { result.size == farm.roster.entries.size }
  claim if succeeds {
    spec (first, last) = farm.period()
    every id, outlook in result {
      outlook.pen == farm.roster.entries[id].pen and has_dates(outlook.days, first.through(last))
    }
  }

  claim if succeeds {
    spec (first, last) = farm.period()
    every at, date in first.through(last) { adds_up(farm, result, at, date) }
  }

  claim if succeeds {
    every id, outlook in result {
      every day in outlook.days {
        day.agrees_with(Replay { farm, temperatures: farm.temperatures }, id)
      }
    }
  }

  var outlooks = farm.roster.entries.map(entry => Outlook { pen: entry.pen, days: [] })

  // A second run, without the forecasts, shows which clear days depend on them.
  measured = farm.temperatures.without_forecasts()
  var run = Run.new(farm, farm.temperatures)
  var measured_run = Run.new(farm, measured)
  (first, last) = farm.period()
  dates = first.through(last)
  for at, date in dates {
    invariant outlooks.size == farm.roster.entries.size
    invariant every id, outlook in outlooks {
      outlook.pen == farm.roster.entries[id].pen and has_dates(outlook.days, dates[..at])
    }

    invariant run.pens.size == outlooks.size and run.fish() == survivors(outlooks, at - 1)
    invariant every past in 0..at { adds_up(farm, outlooks, past, dates[past]) }

    invariant measured_run.pens.size == outlooks.size
    invariant every id, outlook in outlooks {
      every day in outlook.days { day.agrees_with(run.replay(), id) }
    }

    invariant if at < dates.size {
      every id in 0..outlooks.size { run.has(id, run.replay().at_dawn(id, dates[at])) }
    }

    invariant if at < dates.size {
      every id in 0..outlooks.size {
        measured_run.has(id, measured_run.replay().at_dawn(id, dates[at]))
      }
    }

    events = farm.events.get(date) else Events {}
    run.start_day(date, events)
    measured_run.start_day(date, events)
    spec earlier = outlooks
    spec morning = run.pens
    for id in 0..outlooks.size {
      invariant outlooks.size == farm.roster.entries.size
      invariant every each, outlook in outlooks {
        outlook.pen == farm.roster.entries[each].pen
          and has_dates(outlook.days, dates[..if each < id { at + 1 } else { at }])
      }

      invariant run.pens.size == outlooks.size
      invariant every each in id..outlooks.size { identical(run.pens[each], morning[each]) }
      invariant every past in -1..at {
        fish_on(outlooks, past) == fish_on(earlier, past)
          and survivors(outlooks, past) == survivors(earlier, past)
      }

      invariant fish_on(outlooks, at) == morning[..id].sum(pen => pen.stock.fish)
      invariant survivors(outlooks, at) + morning[id..].sum(pen => pen.stock.fish) == run.fish()

      invariant measured_run.pens.size == outlooks.size
      invariant every each, outlook in outlooks {
        every day in outlook.days { day.agrees_with(run.replay(), each) }
      }

      invariant every each in id..outlooks.size {
        run.is_at(each, date, events.transfers.size)
          and measured_run.is_at(each, date, events.transfers.size)
      }

      invariant every each in 0..id {
        run.has(each, run.replay().ended(run.replay().at_noon(each, date), each, date))
      }

      invariant every each in 0..id {
        measured_run.has(
          each,
          measured_run.replay().ended(measured_run.replay().at_noon(each, date), each, date),
        )
      }

      var day = run.finish_day(id, date, events)
      measured_day = measured_run.finish_day(id, date, events)
      day.rests_on_forecast = day.status is :clear and measured_day.status is not :clear
      outlooks[id].days.push(day)
    }
  }

  outlooks
}

pub spec fn has_dates(days: [Day], dates: [Date]) -> Bool {
  days.size == dates.size and every at, day in days { day.date == dates[at] }
}

// The farm has the fish that were alive the night before, and those stocked since, and no others.
pub spec fn adds_up(farm: Farm, outlooks: [Outlook], at: Int, date: Date) -> Bool {
  stocked = farm.events_on(date).stockings.sum(stocking => stocking.count)
  fish_on(outlooks, at) == survivors(outlooks, at - 1) + stocked
}

// These add up one day's rows for all of the pens. Before the first day there are none.
pub spec fn fish_on(outlooks: [Outlook], at: Int) -> Int {
  outlooks.sum(outlook => if outlook.days.get(at) is some(day) { day.fish } else { 0 })
}

pub spec fn survivors(outlooks: [Outlook], at: Int) -> Int {
  outlooks.sum(outlook => if outlook.days.get(at) is some(day) { day.fish - day.deaths } else { 0 })
}
