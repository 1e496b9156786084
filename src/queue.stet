// One pen's planned harvests, which wait their turn.
import ./events { Harvest }
import ./growth { Grams }
import ./projection { Day }
import ./status { Status }
import ./stock { Stock, mean_grams }

// `waiting` has the harvests whose dates have come, with the next in line first.
pub type Queue {
  pub readonly waiting: Deque<Harvest> = Deque(),
  pub readonly lapsed: List<Harvest> = [],
}

pub fn Queue.new() -> Queue { Queue {} }

// Call this on the harvest's date, in the file's order.
pub fn Queue.join(edit self, harvest: Harvest) { @waiting.push_back(harvest) }

// Returns the harvest that goes ahead today, provided that there are fish to take.
pub fn Queue.ready(self, status: Status, stock: Stock) -> Harvest? {
  claim if result is some(harvest) { status.allows_harvest() and identical(harvest, @waiting[0]) }

  next = try @waiting.first()
  if not status.allows_harvest() { return none }
  if next.min_grams is some(least) and is_too_light(stock, least) { none } else { next }
}

// The mean weight is rounded as the daily CSV shows it. One that has overflowed is no number, and
// isn't too light.
fn is_too_light(stock: Stock, least: Grams) -> Bool {
  mean = mean_grams(stock.kilograms(), stock.fish)
  mean.to_fixed(1).to_float() is some(shown) and shown < least
}

pub fn Queue.end_day(edit self, day: Day) {
  if day.has_planned_harvest() { _ = @waiting.pop_front() }
  if not day.ends_empty() { return }
  while @waiting.pop_front() is some(harvest) { @lapsed.push(harvest) }
}
