// The estimate for a day in a short gap in a pen's temperatures.
import ./withdrawal { Celsius, DegreeDays }

pub const max_days = 7

pub type Distance = Int where 1 <= it <= max_days

// The nearest temperature on one side of a day that has none.
pub data Edge { days_away: Distance, celsius: Celsius }

// Returns the point on the straight line between the two, or none if the gap is too long.
pub fn estimate(before: Edge, after: Edge) -> Celsius? {
  claim (result is not none) == (before.days_away + after.days_away - 1 <= 7)
  claim if result is some(celsius) { is_on_line(celsius, before, after) }

  // It's never outside the two temperatures that it comes from.
  claim if result is some(celsius) {
    before.celsius <= celsius <= after.celsius or after.celsius <= celsius <= before.celsius
  }

  steps = before.days_away + after.days_away
  if steps - 1 > max_days { return none }
  weighted = before.celsius.units * after.days_away + after.celsius.units * before.days_away

  // Taking off a half and rounding up sends a tie to the colder, on either side of 0.
  DegreeDays.units((2 * weighted - steps).ceil_div(2 * steps))
}

// It's less than half a thousandth above the line, and at most that much below it.
pub spec fn is_on_line(celsius: Celsius, before: Edge, after: Edge) -> Bool {
  steps = before.days_away + after.days_away
  rise = after.celsius.units - before.celsius.units
  excess = (celsius.units - before.celsius.units) * steps - rise * before.days_away
  -steps <= 2 * excess < steps
}
