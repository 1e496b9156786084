// What became of each record in harvests.csv.
import time { Date }
import ./events { Harvest }
import ./projection { Day, Outlook, Projection, Taken }
import ./queue { Queue }
import ./status { Holds, Status }
import ./stock { Count }

// `status` is its pen's on that day. If that's blocked, the harvest was in withdrawal.
pub data Made {
  date: Date,
  fish: Count,
  kilograms: F64,
  mean_grams: F64,
  days_without_growth: Size,
  status: Status,
}

pub type Fate = made(Made) | lapsed | waiting
pub type Obstacle = groups(Holds) | earlier_harvest | weight

pub data Outcome { pen: Text, harvest: Harvest, fate: Fate, waited_for: Obstacle? }

// It's late, lapsed, waiting or in withdrawal.
pub fn Outcome.is_amiss(self) -> Bool {
  :made(made) = @fate else return true
  made.date > @harvest.date or made.status is :blocked(_)
}

pub fn Outcome.is_on_forecast(self) -> Bool {
  @fate is :made(made) and made.status is :clear_on_forecast
}

// This is the outcome of fish that were taken on `day`. If the pen was blocked, its status says
// so, and has all the holds.
pub spec fn Outcome.reports(self, taken: Taken, day: Day) -> Bool {
  :made(made) = @fate else return false
  identical(@harvest, taken.harvest)
    and made.fish == taken.fish
    and made.date == day.date
    and made.days_without_growth == day.days_without_growth
    and made.status == day.status
}

// Every harvest that takes fish from the pen has its outcome.
pub spec fn cover(outcomes: [Outcome], outlook: Outlook) -> Bool {
  every day in outlook.days {
    every taken in day.harvests {
      any each in outcomes { each.pen == outlook.pen and each.reports(taken, day) }
    }
  }
}

// Returns an outcome for each record, in the file's order.
pub fn list(projected: Projection) -> List<Outcome> {
  claim every outlook in projected.outlooks { cover(result, outlook) }

  var outcomes = List<Outcome>()
  for id, outlook in projected.outlooks {
    outcomes.append(made_in(outlook))
    outcomes.append(unmade_in(outlook, projected.queues[id]))
  }

  outcomes.sorted_by(each => each.harvest.place.line)
}

fn made_in(outlook: Outlook) -> List<Outcome> {
  claim cover(result, outlook)

  var outcomes = List<Outcome>()
  for at, day in outlook.days {
    for taken in day.harvests { outcomes.push(made_on(outlook, at, taken)) }
  }

  outcomes
}

fn made_on(outlook: Outlook, at: Size, taken: Taken) -> Outcome {
  claim result.pen == outlook.pen and result.reports(taken, outlook.days[at])

  day = outlook.days[at]
  is_late = day.date > taken.harvest.date
  waited_for: Obstacle? = if is_late {
    obstacle(outlook.days[at - 1], is_first: true)
  } else {
    none
  }

  made = Made {
    date: day.date,
    fish: taken.fish,
    kilograms: taken.kilograms,
    mean_grams: day.mean_grams(),
    days_without_growth: day.days_without_growth,
    status: day.status,
  }

  Outcome { pen: outlook.pen, harvest: taken.harvest, fate: :made(made), waited_for }
}

fn unmade_in(outlook: Outlook, queue: Queue) -> List<Outcome> {
  pen = outlook.pen
  last_day = outlook.days[outlook.days.size - 1]
  var outcomes =
    queue.lapsed.map(harvest => Outcome { pen, harvest, fate: :lapsed, waited_for: none })
  for at, harvest in queue.waiting {
    waited_for = obstacle(last_day, is_first: at == 0)
    outcomes.push(Outcome { pen, harvest, fate: :waiting, waited_for })
  }

  outcomes
}

// Why a harvest waited on `day`. `is_first` says that it was next in line once the day had ended.
// It wasn't for want of fish, since it would then have lapsed.
fn obstacle(day: Day, is_first: Bool) -> Obstacle {
  if day.status is :blocked(holds) { return :groups(holds) }
  if is_first and not day.has_planned_harvest() { :weight } else { :earlier_harvest }
}
