// A pen's cycles, and the earliest harvest of each.
import time { Date }
import ./projection { Day }

// A pen's days up to the one on which it's harvested out, or else to the projection's end. Only a
// cycle has an earliest harvest, so that no fish are given the date of those that follow them.
pub type Cycle { pub readonly days: [Day] }
  claim @days.size > 0 and every at in 0..@days.size - 1 { not ends_cycle(@days[at]) }

spec fn ends_cycle(day: Day) -> Bool { day.harvests.size > 0 and day.survivors() == 0 }

// Splits a pen's days into its cycles, in date order.
pub fn Cycle.split(days: [Day]) -> List<Cycle> {
  // Each day is in just one cycle, and nothing but being harvested out ends one early.
  claim identical(result.flat_map(cycle => cycle.days), days)
  claim every at in 0..result.size - 1 { ends_cycle(result[at].last_day()) }

  var found = List<Cycle>(), start = 0
  for at, day in days {
    invariant identical(found.flat_map(cycle => cycle.days), days[..start])
    invariant every done, cycle in found {
      ends_cycle(cycle.last_day()) or (at == days.size and done == found.size - 1)
    }

    if day.is_harvested_out() or at == days.size - 1 {
      found.push(Cycle { days: days[start..at + 1] })
      start = at + 1
    }
  }

  found
}

pub fn Cycle.last_day(self) -> read Day { @days[@days.size - 1] }

pub data EarliestHarvest {
  day: read Day,
  days_before: [Day],    // The earlier days of its cycle.
  is_on_forecast: Bool,  // This day or a later one of its cycle is clear only on a forecast.
}

// Clear days before a later block are passed over, so that a harvest which slips can't run into a
// withdrawal.
pub fn Cycle.earliest_harvest(self) -> EarliestHarvest? {
  claim (result is not none) == @last_day().status.allows_harvest()
  claim if result is some(earliest) {
    spec first = earliest.days_before.size
    first < @days.size
      and identical(earliest.day, @days[first])
      and every at in first..@days.size { @days[at].status.allows_harvest() }
  }

  claim if result is some(earliest) {
    spec first = earliest.days_before.size
    first == 0 or not @days[first - 1].status.allows_harvest()
  }

  first = @days.find_last_where(day => not day.status.allows_harvest()).map(at => at + 1) else 0
  EarliestHarvest {
    day: try @days.get(first),
    days_before: @days[..first],
    is_on_forecast: @days[first..].any(day => day.status is :clear_on_forecast),
  }
}
