// The user's table, which turns a fish's weight and the temperature into a day's growth and feed.
import csv
import ./sheet { Sheet }
import ./withdrawal { Celsius }

pub type Grams = F64 where it > 0.0 and it.is_finite(), "must be above 0"

type GrowthPercent = F64 where -100.0 < it <= 100.0, "must be above -100 and at most 100"
type FeedPercent = F64 where 0.0 <= it <= 100.0, "must be 0 to 100"

data Row { weight_g: Grams, temp_c: Celsius, growth_pct: GrowthPercent, feed_pct: FeedPercent }

Row is csv.Csv

// Both are percentages of the fish's weight, for one day.
pub data Rates { growth: F64, feed: F64 }

// The values along one side of the table, in rising order.
type Axis { points: List<F64> } where points.size > 0

// `rates` has a list for each weight, with an item for each temperature.
pub type GrowthTable { weights: Axis, temperatures: Axis, rates: List<List<Rates>> }

pub fn GrowthTable.read(text: Str) -> GrowthTable {
  rows = Sheet.growth.read<Row>(text)
  if rows.is_empty() { fail Sheet.growth.problem("the table has no rows") }

  weights = Axis.of(rows.map(((_, row)) => row.weight_g))
  temperatures = Axis.of(rows.map(((_, row)) => F64(row.temp_c)))
  var cells = Map<(Int, Int), Rates>()
  for (place, row) in rows {
    cell = (weights.position(row.weight_g), temperatures.position(F64(row.temp_c)))
    if cells.has(cell) {
      fail place.problem("this weight and temperature already have a row")
    }

    cells[cell] = Rates { growth: row.growth_pct, feed: row.feed_pct }
  }

  var rates = List<List<Rates>>()
  for w, weight in weights.points {
    var at_weight = List<Rates>()
    for t, temperature in temperatures.points {
      cell = cells.get((w, t))
        else fail Sheet.growth.problem("there's no row for {weight} g at {temperature} C")
      at_weight.push(cell)
    }

    rates.push(at_weight)
  }

  GrowthTable { weights, temperatures, rates }
}

// Interpolates between the rows. Beyond the table, it uses the nearest edge.
pub fn GrowthTable.rates_for(self, grams: F64, temperature: Celsius) -> Rates {
  w = @weights.locate(grams)
  t = @temperatures.locate(F64(temperature))
  lighter = blend(@rates[w.below][t.below], @rates[w.below][t.above], t.fraction)
  heavier = blend(@rates[w.above][t.below], @rates[w.above][t.above], t.fraction)
  blend(lighter, heavier, w.fraction)
}

pub fn GrowthTable.covers(self, grams: F64, temperature: Celsius) -> Bool {
  @weights.covers(grams) and @temperatures.covers(F64(temperature))
}

fn blend(from: Rates, to: Rates, fraction: F64) -> Rates {
  Rates {
    growth: from.growth + (to.growth - from.growth) * fraction,
    feed: from.feed + (to.feed - from.feed) * fraction,
  }
}

fn Axis.of(values: [F64]) -> Axis {
  var points = values.sorted_by(value => value)
  points.dedup()
  Axis { points }
}

fn Axis.position(self, value: F64) -> Int { @points.partition_point(point => point < value) }

fn Axis.covers(self, value: F64) -> Bool { @points[0] <= value <= @points[@points.size - 1] }

// The points on either side of a value, and how far it is from the first to the second.
type Between { below: Int, above: Int, fraction: F64 }

fn Axis.locate(self, value: F64) -> Between {
  above = @position(value)
  if above == 0 { return Between { below: 0, above: 0, fraction: 0.0 } }

  below = above - 1
  if above == @points.size { return Between { below, above: below, fraction: 0.0 } }
  Between { below, above, fraction: (value - @points[below]) / (@points[above] - @points[below]) }
}
