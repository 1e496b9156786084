// One pen's fish together with their withdrawals, so that neither can move without the other.
import time { Date }
import ./plain_pen { PlainPen }
import ./stock { Count, Stock, has_group, max_fish, parts_of }
import ./withdrawal { Celsius, DegreeDays, Hold, Ledger, stand_for }

// The percentage of a pen's fish that are expected to die each day.
pub type Percent = Decimal(6)
pub type Mortality = Percent where 0 <= it <= 100

// A count times a Mortality's units is in these fractions of a fish.
const fractions_per_fish = 100_000_000

type Fraction = Int where 0 <= it < fractions_per_fish

pub type Pen {
  pub readonly stock: Stock,
  pub readonly ledger: Ledger,
  // What the fish of planned harvests still owed. If a forecast was too warm, they're still here.
  pub readonly left_owing: Ledger = Ledger.new(),
  // The most days that any of its fish has spent with neither a temperature nor an estimate.
  pub readonly days_without_growth: Size = 0,
  // Expected deaths that don't add up to a whole fish yet.
  dying: Fraction = 0,
}

// Each change to a pen claims to keep this true of the plain pen that has had the same change.
pub spec fn Pen.matches(self, plain: PlainPen) -> Bool {
  opaque

  claim if result { @stock.fish == plain.fish }

  @stock.fish == plain.fish
    and @dying == plain.dying
    and @days_without_growth == plain.days_without_growth
    and every lot in @stock.lots { plain.groups.has(lot.group) }
    and every group in plain.groups { has_group(@stock.lots, group) }
    and stand_for(@ledger.holds, plain.debts)
    and stand_for(@left_owing.holds, plain.left_owing)
}

pub fn Pen.empty() -> Pen {
  claim result.matches(PlainPen {})

  Pen { stock: Stock.empty(), ledger: Ledger.new() }
}

// Adds all that stands against this pen's fish to `other`.
pub fn Pen.add_holds_to(self, edit other: Ledger) {
  other.add_all(@ledger)
  other.add_all(@left_owing)
}

pub fn Pen.add_fish(edit self, group: Str, count: Count, grams: F64) {
  require @stock.fish + count <= max_fish
  claim @stock.fish == old @stock.fish + count and @ledger.holds == old @ledger.holds
  claim every plain: PlainPen {
    if (old self).matches(plain) { @matches(plain.stocked(group, count)) }
  }

  @stock.mix_in(Stock.of(group, count, grams))
}

pub fn Pen.dose(edit self, day: Date, medicine: Str, withdrawal: DegreeDays) {
  claim every lot in @stock.lots {
    @ledger.enforces(Hold { group: lot.group, medicine, last_dose: day, owed: withdrawal })
  }

  claim every hold in old @ledger.holds {
    @ledger.enforces(hold) or (hold.medicine == medicine and hold.owed <= withdrawal)
  }

  claim identical(@stock, old @stock)
  claim every plain: PlainPen {
    if (old self).matches(plain) { @matches(plain.dosed(day, medicine, withdrawal.units)) }
  }

  for at, lot in @stock.lots {
    invariant every hold in old @ledger.holds {
      @ledger.enforces(hold)
        or (has_group(@stock.lots, hold.group)
          and hold.medicine == medicine
          and hold.owed <= withdrawal)
    }

    invariant every hold in @ledger.holds {
      spec is_dosed = has_group(@stock.lots[..at], hold.group)
      (is_dosed and hold == Hold { group: hold.group, medicine, last_dose: day, owed: withdrawal })
        or ((old @ledger.holds).has(hold)
          and not (is_dosed and hold.medicine == medicine and hold.owed <= withdrawal))
    }

    @ledger.add_dose(Hold { group: lot.group, medicine, last_dose: day, owed: withdrawal })
  }
}

pub fn transfer(edit from: Pen, edit to: Pen, count: Count) {
  require 1 <= count <= from.stock.fish, to.stock.fish + count <= max_fish

  // No fish is created or lost, of any group.
  claim from.stock.fish == old from.stock.fish - count
  claim to.stock.fish == old to.stock.fish + count
  claim every group: Text {
    parts_of(from.stock.lots, group) + parts_of(to.stock.lots, group)
      == parts_of(old from.stock.lots, group) + parts_of(old to.stock.lots, group)
  }

  // Every group arrives with all that it owes, and the fish that stay owe what they did.
  claim every lot in old from.stock.lots { has_group(to.stock.lots, lot.group) }
  claim every hold in old from.ledger.holds { to.ledger.enforces(hold) }
  claim every hold in old to.ledger.holds { to.ledger.enforces(hold) }
  claim if from.stock.fish > 0 { from.ledger.holds == old from.ledger.holds }

  // No group or withdrawal is made up.
  claim every lot in to.stock.lots {
    has_group(old from.stock.lots, lot.group) or has_group(old to.stock.lots, lot.group)
  }

  claim every hold in to.ledger.holds {
    (old from.ledger.holds).has(hold)
      or (old from.left_owing.holds).has(hold)
      or (old to.ledger.holds).has(hold)
  }

  claim every plain: PlainPen {
    if (old from).matches(plain) { from.matches(plain.less(count)) }
  }

  claim every source: PlainPen {
    every plain: PlainPen {
      if (old from).matches(source) and (old to).matches(plain) {
        to.matches(plain.joined_by(count, source))
      }
    }
  }

  from.add_holds_to(edit to.ledger)
  to.days_without_growth = max(to.days_without_growth, from.days_without_growth)
  to.stock.mix_in(from.take_out(count))
}

// Returns the fish that were taken. If only the day's `dead` are left, the pen has been emptied.
pub fn Pen.harvest_done(edit self, count: Count, dead: i128) -> Stock {
  require 1 <= count <= @stock.fish
  claim result.fish == count and @stock.fish == old @stock.fish - count
  claim if @stock.fish > 0 { @ledger.holds == old @ledger.holds }
  claim every plain: PlainPen {
    if (old self).matches(plain) { @matches(plain.less_done(count, dead)) }
  }

  if @stock.fish - count == dead { @left_owing = Ledger.new() }
  @take_out(count)
}

// Returns the fish that were taken. What they owe stays, even if the pen is then emptied.
pub fn Pen.harvest_planned(edit self, count: Count) -> Stock {
  require 1 <= count <= @stock.fish
  claim result.fish == count and @stock.fish == old @stock.fish - count
  claim every hold in old @ledger.holds { @left_owing.enforces(hold) }
  claim every plain: PlainPen {
    if (old self).matches(plain) { @matches(plain.less_planned(count)) }
  }

  @left_owing.add_all(@ledger)
  @take_out(count)
}

// Deaths lift no withdrawal while a fish is left, since nobody knows which group it's from.
pub fn Pen.remove_dead(edit self, count: Count) {
  require count <= @stock.fish
  claim @stock.fish == old @stock.fish - count
  claim if @stock.fish > 0 { @ledger.holds == old @ledger.holds }
  claim every plain: PlainPen {
    if (old self).matches(plain) { @matches(plain.less(count)) }
  }

  if count > 0 { _ = @take_out(count) }
}

// Returns the number that died. That's never the last fish, because a mere estimate would then
// wipe the pen's withdrawals.
pub fn Pen.remove_expected_dead(edit self, mortality: Mortality) -> Count {
  claim @stock.fish == old @stock.fish - result
  claim @ledger.holds == old @ledger.holds
  claim if old @stock.fish > 0 { @stock.fish > 0 }
  claim every plain: PlainPen {
    if (old self).matches(plain) { @matches(plain.thinned(mortality.units)) }
  }

  if @stock.fish == 0 { return 0 }
  fractions = i128(@stock.fish) * mortality.units + @dying
  dead = min(Int(fractions / fractions_per_fish), @stock.fish - 1)
  @dying = Int(fractions % fractions_per_fish)
  @remove_dead(dead)
  dead
}

fn Pen.take_out(edit self, count: Count) -> Stock {
  taken = @stock.split_off(count)
  if @stock.fish == 0 { self = Pen { ..Pen.empty(), left_owing: @left_owing } }
  taken
}

pub fn Pen.grow(edit self, grown: fn(F64) -> F64) {
  claim @stock.fish == old @stock.fish and @ledger.holds == old @ledger.holds
  claim every plain: PlainPen {
    if (old self).matches(plain) { @matches(plain) }
  }

  @stock.grow(grown)
}

pub fn Pen.miss_growth(edit self) {
  claim every plain: PlainPen {
    if (old self).matches(plain) { @matches(plain.without_growth()) }
  }

  if @stock.fish > 0 { @days_without_growth += 1 }
}

pub fn Pen.count_degrees(edit self, temperature: Celsius?) {
  claim identical(@stock, old @stock)
  claim @ledger.holds == (old @ledger.holds).filter_map(hold => hold.after_day(temperature))
  claim every plain: PlainPen {
    if (old self).matches(plain) { @matches(plain.warmed(temperature?.units else 0)) }
  }

  @ledger.end_day(temperature)
  @left_owing.end_day(temperature)
}
