// What each kind of record means for one pen. Only claims use this. It shares no code with Pen, and
// never merges one debt into another.
import time { Date }

// What some of a group's fish still owe for one dose, in thousandths of a degree-day.
pub spec data Debt { group: Text, medicine: Text, dosed_on: Date, owed: Int, is_new: Bool }

pub spec data PlainPen {
  fish: Int = 0,
  dying: Int = 0,  // Expected deaths that are carried over, in millionths of a percent of a fish.
  days_without_growth: Int = 0,
  groups: List<Text> = [],
  debts: List<Debt> = [],
  left_owing: List<Debt> = [],  // The debts of the fish that planned harvests took.
} where days_without_growth >= 0

pub spec fn PlainPen.all_debts(self) -> [Debt] { @debts + @left_owing }

pub spec fn PlainPen.stocked(self, group: Text, count: Int) -> PlainPen {
  PlainPen { ..self, fish: @fish + count, groups: @groups + [group] }
}

// A dose reaches every group in the pen. It restarts their count for its medicine, unless more is
// owed than that.
pub spec fn PlainPen.dosed(self, date: Date, medicine: Text, owed: Int) -> PlainPen {
  claim every debt: Debt {
    result.debts.has(debt)
      == ((@debts.has(debt)
          and (debt.medicine != medicine or debt.owed > owed or not @groups.has(debt.group)))
        or (@groups.has(debt.group)
          and debt == Debt { group: debt.group, medicine, dosed_on: date, owed, is_new: true }))
  }

  kept = @debts.filter(debt => {
    debt.medicine != medicine or debt.owed > owed or not @groups.has(debt.group)
  })

  added = @groups.map(group => Debt { group, medicine, dosed_on: date, owed, is_new: true })
  PlainPen { ..self, debts: kept + added }
}

// However few fish come, they bring every group and every debt of the pen that they left.
pub spec fn PlainPen.joined_by(self, count: Int, from: PlainPen) -> PlainPen {
  PlainPen {
    ..self,
    fish: @fish + count,
    days_without_growth: max(@days_without_growth, from.days_without_growth),
    groups: @groups + from.groups,
    debts: @debts + from.all_debts(),
  }
}

// Every group and every debt stays until the last fish has gone, and what's left owing stays then
// too.
pub spec fn PlainPen.less(self, count: Int) -> PlainPen {
  if count > 0 and count == @fish { return PlainPen { left_owing: @left_owing } }
  PlainPen { ..self, fish: @fish - count }
}

// A planned harvest leaves all that its fish owe in the pen.
pub spec fn PlainPen.less_planned(self, count: Int) -> PlainPen {
  if count == 0 { self } else { PlainPen { ..self, left_owing: @all_debts() }.less(count) }
}

// A done harvest ends what's left owing, if it leaves no fish but the day's `dead`.
pub spec fn PlainPen.less_done(self, count: Int, dead: Int) -> PlainPen {
  if count == @fish - dead { PlainPen { ..self, left_owing: [] }.less(count) } else { @less(count) }
}

// `rate` is in millionths of a percent. The last fish is spared.
pub spec fn PlainPen.thinned(self, rate: Int) -> PlainPen {
  if @fish <= 0 { return self }
  due = @fish * rate + @dying
  dead = min(due / 100_000_000, @fish - 1)
  PlainPen { ..self, fish: @fish - dead, dying: due % 100_000_000 }
}

pub spec fn PlainPen.without_growth(self) -> PlainPen {
  if @fish <= 0 { return self }
  PlainPen { ..self, days_without_growth: @days_without_growth + 1 }
}

// Ends a day that counts for `warmth` thousandths of a degree-day. A debt ends once it's paid.
pub spec fn PlainPen.warmed(self, warmth: Int) -> PlainPen {
  claim every debt in @debts {
    debt.warmed(warmth).owed <= 0 or result.debts.has(debt.warmed(warmth))
  }

  PlainPen { ..self, debts: unpaid(@debts, warmth), left_owing: unpaid(@left_owing, warmth) }
}

pub spec fn unpaid(debts: [Debt], warmth: Int) -> [Debt] {
  claim every debt in debts {
    debt.warmed(warmth).owed <= 0 or result.has(debt.warmed(warmth))
  }

  claim every left in result {
    left.owed > 0 and any debt in debts { left == debt.warmed(warmth) }
  }

  debts.map(debt => debt.warmed(warmth)).filter(debt => debt.owed > 0)
}

// The day of the dose doesn't count.
pub spec fn Debt.warmed(self, warmth: Int) -> Debt {
  Debt { ..self, owed: if @is_new { @owed } else { @owed - warmth }, is_new: false }
}
