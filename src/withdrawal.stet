// What the fish in one pen still have to wait out after their medication.
import time { Date }
import ./plain_pen { Debt, PlainPen, unpaid }

// Degrees are exact decimals, so that rounding can never clear a group a day early.
pub type DegreeDays = Decimal(3)

// Salmon can't live outside this range, so such a value is in Fahrenheit or is a sensor's error
// code. Counting it would clear a pen too soon.
pub type Celsius = DegreeDays where -5 <= it <= 35

// A withdrawal that some of a group's fish haven't finished.
pub data Hold {
  group: Text,
  medicine: Text,
  last_dose: Date,
  owed: DegreeDays,
  is_dosed_today: Bool = true,
}

// Fish in one pen share its temperature, so `other` can't outlast a hold that covers it. A hold
// that's dosed today ignores both warmth and frost, so it can only be compared with another such.
pub fn Hold.covers(self, other: Hold) -> Bool {
  @group == other.group
    and @medicine == other.medicine
    and @is_dosed_today == other.is_dosed_today
    and @owed >= other.owed
}

// Returns what's left of the hold once the day has ended, or none if the fish have cleared.
pub fn Hold.after_day(self, temperature: Celsius?) -> Hold? {
  spec left = if temperature is some(degrees) and not @is_dosed_today {
    @owed.units - degrees.units
  } else {
    @owed.units
  }

  claim (result is none) == (left <= 0)
  claim if result is some(hold) {
    hold.owed.units == left
      and hold.group == @group
      and hold.medicine == @medicine
      and hold.last_dose == @last_dose
      and not hold.is_dosed_today
  }

  var owed = @owed
  if temperature is some(degrees) and not @is_dosed_today { owed -= degrees }
  if owed <= 0 { none } else { Hold { ..self, owed, is_dosed_today: false } }
}

pub proof fn cover_lasts(kept: Hold, dropped: Hold, temperature: Celsius?) {
  require kept.covers(dropped)
  claim if dropped.after_day(temperature) is some(left) {
    kept.after_day(temperature) is some(cover) and cover.covers(left)
  }
}

// A withdrawal runs from the last dose, but a new dose never shortens one.
pub fn Hold.restarts(self, earlier: Hold) -> Bool {
  @group == earlier.group and @medicine == earlier.medicine and @owed >= earlier.owed
}

pub spec fn Hold.debt(self) -> Debt {
  Debt {
    group: @group,
    medicine: @medicine,
    dosed_on: @last_dose,
    owed: @owed.units,
    is_new: @is_dosed_today,
  }
}

pub spec fn Hold.outlasts(self, debt: Debt) -> Bool {
  @group == debt.group
    and @medicine == debt.medicine
    and @is_dosed_today == debt.is_new
    and @owed.units >= debt.owed
}

// Each hold is one of the debts, and each debt has a hold that lasts at least as long.
pub spec fn stand_for(holds: [Hold], debts: [Debt]) -> Bool {
  every hold in holds { debts.has(hold.debt()) } and every debt in debts {
    any hold in holds { hold.outlasts(debt) }
  }
}

// The unfinished withdrawals of one pen's fish.
pub type Ledger { pub readonly holds: List<Hold> = [] }

pub fn Ledger.new() -> Ledger { Ledger {} }

pub spec fn Ledger.enforces(self, hold: Hold) -> Bool {
  any kept in @holds { kept.covers(hold) }
}

// Drops any hold that another covers. Otherwise moves back and forth would double the list.
pub fn Ledger.add(edit self, hold: Hold) {
  claim @enforces(hold)
  claim every earlier: Hold {
    if (old self).enforces(earlier) { @enforces(earlier) }
  }

  claim every kept in @holds { kept == hold or (old @holds).has(kept) }

  if @holds.any(kept => kept.covers(hold)) { return }
  @holds.retain(kept => not hold.covers(kept))
  @holds.push(hold)
}

// Records a dose that all of the group's fish in this pen were given.
pub fn Ledger.add_dose(edit self, dose: Hold) {
  claim @enforces(dose)
  claim every earlier: Hold {
    if (old self).enforces(earlier) { @enforces(earlier) or dose.restarts(earlier) }
  }

  claim every kept in @holds {
    kept == dose or ((old @holds).has(kept) and not dose.restarts(kept))
  }

  @holds.retain(earlier => not dose.restarts(earlier))
  @add(dose)
}

pub fn Ledger.add_all(edit self, other: Ledger) {
  claim every hold in other.holds { @enforces(hold) }
  claim every hold in old @holds { @enforces(hold) }
  claim every kept in @holds { other.holds.has(kept) or (old @holds).has(kept) }

  for hold in other.holds { @add(hold) }
}

pub fn Ledger.end_day(edit self, temperature: Celsius?) {
  claim @holds == (old @holds).filter_map(hold => hold.after_day(temperature))

  // A day with no temperature brings no fish any closer to clearing.
  claim if temperature is none {
    every hold in old @holds {
      if hold.owed > 0 { @holds.has(Hold { ..hold, is_dosed_today: false }) }
    }
  }

  // Each hold that's left is an earlier one with the day taken off, and none that's owed is lost.
  spec warmth = temperature?.units else 0
  claim every left in @holds {
    left.owed > 0 and any hold in old @holds { left.debt() == hold.debt().warmed(warmth) }
  }

  claim every hold in old @holds {
    hold.debt().warmed(warmth).owed <= 0
      or any left in @holds { left.debt() == hold.debt().warmed(warmth) }
  }

  claim every plain: PlainPen {
    if stand_for(old @holds, plain.debts) { stand_for(@holds, unpaid(plain.debts, warmth)) }
  }

  claim every plain: PlainPen {
    if stand_for(old @holds, plain.left_owing) {
      stand_for(@holds, unpaid(plain.left_owing, warmth))
    }
  }

  @holds = @holds.filter_map(hold => hold.after_day(temperature))
}
