// Each pen's daily water temperature. A day in a short gap gets an estimate from its neighbors.
import csv
import time { Date, epoch_day }
import ./gap { Edge }
import ./roster { Name, PenId, Roster, every_pen }
import ./sheet { Place, Sheet }
import ./timeline { Dated, has_date }
import ./withdrawal { Celsius }

pub type Source = measured | forecast | estimate

pub data Reading { celsius: Celsius, source: Source }

// What the day adds to a withdrawal's degree-days. A day with no temperature never counts toward
// clearance, so its estimate counts only if it's a frost, which delays that.
pub fn Reading.degree_days(self) -> Celsius? {
  if @source is :estimate and @celsius >= 0 { none } else { @celsius }
}

// A row can't give an estimate.
type RowSource = measured | forecast

table RowSource.source(self) -> Source {
  :measured => :measured
  :forecast => :forecast
}

data Row { date: Date, pen: Name, temp_c: Celsius?, source: RowSource? }

Row is csv.Csv

// `pen` is none for a temperature that's given for every pen.
data Slot { date: Date, pen: PenId?, source: RowSource }
data Entry { celsius: Celsius, place: Place }

spec fn Row.gives(self, slot: Slot, celsius: Celsius, roster: Roster) -> Bool {
  is_for_pen = if slot.pen is some(id) { roster.find(@pen) == id } else { @pen == every_pen }
  is_for_pen and @date == slot.date and @source == slot.source and @temp_c == celsius
}

pub type Temperatures {
  by_slot: Map<Slot, Entry>,
  weeks: Set<Int>,  // Each row's week and the next. No other has a temperature or a short gap.
  is_measured_only: Bool = false,
}
  claim every slot, _ in @by_slot {
    @weeks.has(week_of(slot.date)) and @weeks.has(week_of(slot.date) + 1)
  }

// A day of a short gap is at most `gap.max_days` after a row. With weeks of that length, it's in
// that row's week or the next, which is what lets `on` skip all the others.
fn week_of(date: Date) -> Int { date.day_number().floor_div(gap.max_days) }

pub fn Temperatures.read(text: Str, roster: Roster) -> Temperatures {
  claim if succeeds { not result.is_measured_only }

  // Each temperature comes from a row for its own date, pen and source.
  claim if succeeds {
    Sheet.temperatures.read<Row>(text) returns rows and every slot, entry in result.by_slot {
      any (_, row) in rows { row.gives(slot, entry.celsius, roster) }
    }
  }

  var by_slot = Map<Slot, Entry>()
  placed_rows = Sheet.temperatures.read<Row>(text)
  for (place, row) in placed_rows {
    invariant every filled, entry in by_slot {
      any (_, each) in placed_rows { each.gives(filled, entry.celsius, roster) }
    }

    pen: PenId? = if row.pen == every_pen { none } else { roster.id(row.pen, place) }
    celsius = row.temp_c else continue
    source = row.source else fail place.problem(
      "source is empty, but must be one of the allowed values (measured, forecast)"
    )
    slot = Slot { date: row.date, pen, source }
    if by_slot.has(slot) {
      fail place.problem("pen {row.pen} already has a {source.name} temperature on {row.date}")
    }

    by_slot[slot] = Entry { celsius, place }
  }

  weeks = by_slot.map((slot, _) => week_of(slot.date))
  Temperatures { by_slot, weeks: Set.of(weeks + weeks.map(week => week + 1)) }
}

pub fn Temperatures.on(self, date: Date, pen: PenId) -> Reading? {
  // Unless the pen itself was measured, it's never counted warmer than its own forecast.
  claim if @by_slot.get(Slot { date, pen, source: :forecast }) is some(forecast)
      and not @by_slot.has(Slot { date, pen, source: :measured })
      and result is some(reading) {
    reading.celsius <= forecast.celsius
  }

  // An estimate never replaces a measurement or a forecast, and is all that a day without one gets.
  claim if result is some(reading) { (reading.source is :estimate) == not @is_given(date, pen) }

  claim result
    == if @chosen(date, pen) is some(reading) {
      if @is_measured_only and reading.source is not :measured { none } else { reading }
    } else {
      if @is_measured_only { none } else { @estimate(date, pen) }
    }

  // This saves searching from every day of a long gap.
  if not @weeks.has(week_of(date)) { return none }
  reading = @chosen(date, pen)
  if @is_measured_only {
    return if reading?.source == :measured { reading } else { none }
  }

  reading else @estimate(date, pen)
}

// Some row gives the pen a temperature on this date, either its own or `*`'s.
pub spec fn Temperatures.is_given(self, date: Date, pen: PenId) -> Bool {
  @by_slot.has(Slot { date, pen, source: :measured })
    or @by_slot.has(Slot { date, pen, source: :forecast })
    or @by_slot.has(Slot { date, pen: none, source: :measured })
    or @by_slot.has(Slot { date, pen: none, source: :forecast })
}

// A pen's own measurement comes first. Then comes its own forecast, unless the whole farm was
// measured as cold or colder, and then the farm's measurement, and the farm's forecast.
fn Temperatures.chosen(self, date: Date, pen: PenId) -> Reading? {
  claim (result is none) == not @is_given(date, pen)

  claim if result is some(reading) {
    spec source: RowSource = if reading.source is :measured { :measured } else { :forecast }
    spec own = Slot { date, pen, source }
    spec farm_wide = Slot { date, pen: none, source }
    reading.source is not :estimate
      and @by_slot.get(if @by_slot.has(own) { own } else { farm_wide })?.celsius == reading.celsius
  }

  spec own_forecast = @by_slot.get(Slot { date, pen, source: :forecast })
  claim (result?.source == :measured)
    == (@by_slot.has(Slot { date, pen, source: :measured })
      or (@by_slot.get(Slot { date, pen: none, source: :measured }) is some(measured)
        and not (own_forecast is some(forecast) and forecast.celsius < measured.celsius)))

  if @from(:measured, date, pen) is some(own) { return own }
  farm_measured = @from(:measured, date, none)
  if @from(:forecast, date, pen) is some(own) {
    is_farm_as_cold = farm_measured is some(farm) and farm.celsius <= own.celsius
    if not is_farm_as_cold { return own }
  }

  farm_measured else @from(:forecast, date, none)
}

fn Temperatures.from(self, source: RowSource, date: Date, pen: PenId?) -> Reading? {
  entry = try @by_slot.get(Slot { date, pen, source })
  Reading { celsius: entry.celsius, source: source.source() }
}

// The pen has a temperature on these two dates, and on none of the one to seven days between them.
spec fn Temperatures.is_short_gap(self, early: Date, late: Date, pen: PenId) -> Bool {
  1 <= epoch_day(late) - epoch_day(early) - 1 <= 7
    and @is_given(early, pen)
    and @is_given(late, pen)
    and every date: Date { not (early < date < late and @is_given(date, pen)) }
}

// The estimate for a day that has no temperature, if it's in a short gap.
fn Temperatures.estimate(self, date: Date, pen: PenId) -> Reading? {
  // No day outside a short gap gets one.
  claim if result is some(reading) and not @is_given(date, pen) {
    reading.source is :estimate and any early: Date {
      any late: Date { early < date < late and @is_short_gap(early, late, pen) }
    }
  }

  // Every day in one does. It's on the line between the gap's ends, and never outside them.
  claim every early: Date {
    every late: Date {
      if early < date < late and @is_short_gap(early, late, pen) {
        result is some(reading)
          and @chosen(early, pen) is some(from)
          and @chosen(late, pen) is some(to)
          and min(from.celsius, to.celsius) <= reading.celsius <= max(from.celsius, to.celsius)
          and gap.is_on_line(
            reading.celsius,
            Edge { days_away: epoch_day(date) - epoch_day(early), celsius: from.celsius },
            Edge { days_away: epoch_day(late) - epoch_day(date), celsius: to.celsius },
          )
      }
    }
  }

  before = try @edge(date, pen, -1)
  after = try @edge(date, pen, 1)
  Reading { celsius: try gap.estimate(before, after), source: :estimate }
}

type Direction = Int where it == -1 or it == 1

// How many days `other` is from `date`, counting in that direction.
spec fn days_to(other: Date, date: Date, direction: Direction) -> Int {
  if direction > 0 {
    epoch_day(other) - epoch_day(date)
  } else {
    epoch_day(date) - epoch_day(other)
  }
}

// The pen's nearest temperature on one side of `date`, if that's near enough to end a short gap.
fn Temperatures.edge(self, date: Date, pen: PenId, direction: Direction) -> Edge? {
  claim if result is some(edge) {
    any other: Date {
      days_to(other, date, direction) == edge.days_away
        and @chosen(other, pen)?.celsius == edge.celsius
    }
  }

  claim every other: Date {
    if 1 <= days_to(other, date, direction) <= 7 and @is_given(other, pen) {
      result is some(edge) and edge.days_away <= days_to(other, date, direction)
    }
  }

  for days_away in 1..=gap.max_days {
    invariant every other: Date {
      not (1 <= days_to(other, date, direction) < days_away and @is_given(other, pen))
    }

    reading = @chosen(try date.plus_days(direction * days_away), pen) else continue
    return Edge { days_away, celsius: reading.celsius }
  }

  none
}

pub spec fn Temperatures.has_row_on(self, date: Date) -> Bool {
  any slot, _ in @by_slot { slot.date == date }
}

pub fn Temperatures.dated_rows(self) -> List<Dated> {
  claim every date: Date { has_date(result, date) == @has_row_on(date) }

  @by_slot.map((slot, entry) => Dated { date: slot.date, place: entry.place })
}

pub fn Temperatures.last_date(self) -> Date? {
  claim every date: Date {
    every pen: PenId {
      if @on(date, pen) is not none { result is some(last) and date <= last }
    }
  }

  @by_slot.map((slot, _) => slot.date).max()
}

// A day that uses a forecast or an estimate then has no temperature. A forecast's row has to stay,
// or a pen would fall back on the farm's warmer measurement.
pub fn Temperatures.measured_only(self) -> Temperatures {
  // Every measured day is kept, and no other is.
  claim every date: Date {
    every pen: PenId {
      result.on(date, pen)
        == if @on(date, pen)?.source == :measured { @on(date, pen) } else { none }
    }
  }

  Temperatures { ..self, is_measured_only: true }
}
