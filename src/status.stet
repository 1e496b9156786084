// Whether a pen may be harvested on a day.
import ./pen { Pen }
import ./plain_pen { Debt, PlainPen }
import ./withdrawal { Hold, Ledger, stand_for }

pub type Holds = List<Hold> where it.size > 0

// A blocked pen's holds are sorted with the longest first.
pub type Status =
  | empty
  | blocked(Holds)
  | clear_on_forecast  // Measured temperatures alone wouldn't clear it.
  | clear

pub fn Status.allows_harvest(self) -> Bool {
  claim result == (self is not :empty and self is not :blocked(_))

  self is :clear | :clear_on_forecast
}

// Whether this is the right status for a pen that has this many fish, and these debts against it.
pub spec fn Status.fits(self, fish: Int, debts: [Debt]) -> Bool {
  match self {
    :empty => fish == 0
    :clear | :clear_on_forecast => fish > 0 and debts.is_empty()
    :blocked(holds) => fish > 0
      and not debts.is_empty()
      and stand_for(holds, debts)
      and every at in 1..holds.size { holds[at - 1].owed >= holds[at].owed }
  }
}

// `departed` has the holds of fish that left the pen today. They block it until tomorrow, even if
// none stayed, since a harvest could come before their transfer.
//
// One pen can't show whether it needed a forecast, so `projection.mark_forecasts` adds that.
pub fn Status.of(pen: Pen, departed: Ledger) -> Status {
  claim result is not :clear_on_forecast
  claim (result is :empty) == (pen.stock.fish == 0)
  claim (result is :clear)
    == (pen.stock.fish > 0
      and pen.ledger.holds.is_empty()
      and pen.left_owing.holds.is_empty()
      and departed.holds.is_empty())

  // The holds that are named are real, none is left out, and the first owes the most.
  claim if result is :blocked(holds) {
    every hold in holds {
      pen.ledger.holds.has(hold) or pen.left_owing.holds.has(hold) or departed.holds.has(hold)
    }
  }

  claim if result is :blocked(holds) {
    every hold in pen.ledger.holds {
      holds[0].owed >= hold.owed and any named in holds { named.covers(hold) }
    }
  }

  claim every plain: PlainPen {
    every gone: PlainPen {
      if pen.matches(plain) and stand_for(departed.holds, gone.debts) {
        result.fits(plain.fish, plain.all_debts() + gone.debts)
      }
    }
  }

  if pen.stock.fish == 0 { return :empty }

  var ledger = pen.ledger
  ledger.add_all(pen.left_owing)
  ledger.add_all(departed)
  if ledger.holds.is_empty() { return :clear }
  :blocked(ledger.holds.sorted_by(hold => -hold.owed.units))
}
