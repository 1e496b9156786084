// One pen's fish together with their withdrawals, so that neither can move without the other.
import time { Date }
import ./stock { Count, Stock, has_group, max_fish, parts_of }
import ./withdrawal { Celsius, DegreeDays, Hold, Ledger }

// The percentage of a pen's fish that are expected to die each day.
pub type Percent = Decimal(6)
pub type Mortality = Percent where 0 <= it <= 100

// A count times a Mortality's units is in these fractions of a fish.
const fractions_per_fish = 100_000_000

type Fraction = Int where 0 <= it < fractions_per_fish

pub type Pen {
  pub readonly stock: Stock,
  pub readonly ledger: Ledger,
  // Expected deaths that don't add up to a whole fish yet.
  dying: Fraction = 0,
}

pub fn Pen.empty() -> Pen { Pen { stock: Stock.empty(), ledger: Ledger.new() } }

pub fn Pen.add_fish(edit self, group: Str, count: Count, grams: F64) {
  require @stock.fish + count <= max_fish
  claim @stock.fish == old @stock.fish + count and @ledger.holds == old @ledger.holds

  @stock.mix_in(Stock.of(group, count, grams))
}

pub fn Pen.dose(edit self, day: Date, medicine: Str, withdrawal: DegreeDays) {
  claim every lot in @stock.lots {
    @ledger.enforces(Hold { group: lot.group, medicine, last_dose: day, owed: withdrawal })
  }

  claim every hold in old @ledger.holds {
    @ledger.enforces(hold) or (hold.medicine == medicine and hold.owed <= withdrawal)
  }

  claim identical(@stock, old @stock)

  for lot in @stock.lots {
    @ledger.add_dose(Hold { group: lot.group, medicine, last_dose: day, owed: withdrawal })
  }
}

pub fn transfer(edit from: Pen, edit to: Pen, count: Count) {
  require 1 <= count <= from.stock.fish, to.stock.fish + count <= max_fish

  // No fish is created or lost, of any group.
  claim from.stock.fish == old from.stock.fish - count
  claim to.stock.fish == old to.stock.fish + count
  claim every group: Text {
    parts_of(from.stock.lots, group) + parts_of(to.stock.lots, group)
      == parts_of(old from.stock.lots, group) + parts_of(old to.stock.lots, group)
  }

  // Every group arrives with all that it owes, and the fish that stay owe what they did.
  claim every lot in old from.stock.lots { has_group(to.stock.lots, lot.group) }
  claim every hold in old from.ledger.holds { to.ledger.enforces(hold) }
  claim every hold in old to.ledger.holds { to.ledger.enforces(hold) }
  claim if from.stock.fish > 0 { from.ledger.holds == old from.ledger.holds }

  // No withdrawal is made up.
  claim every hold in to.ledger.holds {
    (old from.ledger.holds).has(hold) or (old to.ledger.holds).has(hold)
  }

  to.ledger.add_all(from.ledger)
  to.stock.mix_in(from.take_out(count))
}

// Deaths lift no withdrawal while a fish is left, since nobody knows which group it's from.
pub fn Pen.remove_dead(edit self, count: Count) {
  require count <= @stock.fish
  claim @stock.fish == old @stock.fish - count
  claim if @stock.fish > 0 { @ledger.holds == old @ledger.holds }

  if count > 0 { _ = @take_out(count) }
}

// Returns the number that died. That's never the last fish, because a mere estimate would then
// wipe the pen's withdrawals.
pub fn Pen.remove_expected_dead(edit self, mortality: Mortality) -> Count {
  claim @stock.fish == old @stock.fish - result
  claim @ledger.holds == old @ledger.holds
  claim if old @stock.fish > 0 { @stock.fish > 0 }

  if @stock.fish == 0 { return 0 }
  fractions = i128(@stock.fish) * mortality.units + @dying
  dead = min(Int(fractions / fractions_per_fish), @stock.fish - 1)
  @dying = Int(fractions % fractions_per_fish)
  @remove_dead(dead)
  dead
}

fn Pen.take_out(edit self, count: Count) -> Stock {
  taken = @stock.split_off(count)
  if @stock.fish == 0 { self = Pen.empty() }
  taken
}

pub fn Pen.grow(edit self, grown: fn(F64) -> F64) {
  claim @stock.fish == old @stock.fish and @ledger.holds == old @ledger.holds

  @stock.grow(grown)
}

pub fn Pen.count_degrees(edit self, temperature: Celsius?) {
  claim identical(@stock, old @stock)
  claim @ledger.holds == (old @ledger.holds).filter_map(hold => hold.after_day(temperature))

  @ledger.end_day(temperature)
}
