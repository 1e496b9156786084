// The harm that must never happen, told of a single fish: that it's harvested before the water that
// it has swum in since its last dose adds up to its withdrawal period. A lesser harm is that its
// weight lacks more days of growth than its pen admits to.
//
// Its degree-days are added up here, apart from any pen's holds or debts. Beyond the records, it
// asks the replay only which pens have fish, and which groups were there for the dose.
import time { Date }
import ./calendar { age, day_before }
import ./course { Course }
import ./events { Stocking }
import ./farm { Farm }
import ./plain_pen { PlainPen }
import ./projection { Day, project }
import ./replay { Replay, dosed, number_moved, stocked }
import ./roster { PenId }

// A fish that had its last dose of `course` on `dosed_on`. For each date and each number of that
// day's transfers, `route` has the pen that it was in once they'd been made.
pub spec data Fish {
  replay: Replay,
  group: Text,
  course: Course,
  dosed_on: Date,
  route: SpecMap<(Date, Int), PenId>,
}

// Wherever the fish has got to, that pen is blocked, in its group's name, for all that it has to
// go. No planned harvest takes fish from it.
pub proof fn blocks_its_pen(farm: Farm, fish: Fish) {
  claim if project(farm) returns projected and identical(fish.replay, projected.replay(farm)) {
    every id, outlook in projected.outlooks {
      every day in outlook.days {
        if fish.is_in_withdrawal(day.date) and fish.last_pen(day.date) == id {
          fish.blocks(day) and not day.has_planned_harvest()
        }
      }
    }
  }

  prove every day: Day { fish.is_safe_on(day) } by { right_day_is_safe(fish, day) }
}

pub spec fn Fish.blocks(self, day: Day) -> Bool {
  day.status is :blocked(holds)
    and any hold in holds { hold.group == @group and hold.owed.units >= @to_go(day.date) }
}

pub spec fn Fish.is_in_withdrawal(self, date: Date) -> Bool {
  decreases age(date)

  if not @can_swim_route(date) { return false }
  if date <= @dosed_on {
    return date == @dosed_on and @is_dosed_by(@replay.move_count(date))
  }

  @is_in_withdrawal(day_before(date))
    and @lives_until(date)
    and not @is_dosed_again(date)
    and @to_go(date) > 0
}

// Its withdrawal period, less the running sum of its pens' temperatures between the dose and
// `date`.
pub spec fn Fish.to_go(self, date: Date) -> Int {
  decreases age(date)

  yesterday = day_before(date)
  if date <= @dosed_on or yesterday == @dosed_on { return @course.withdrawal.units }
  @to_go(yesterday) - @replay.warmth(@last_pen(yesterday), yesterday)
}

pub spec fn Fish.pen(self, date: Date, moves: Int) -> PenId { @route.get((date, moves)) else 0 }
pub spec fn Fish.last_pen(self, date: Date) -> PenId { @pen(date, @replay.move_count(date)) }

// It may go with any transfer out of its pen, however small, or stay if any fish do.
pub spec fn Fish.can_swim_route(self, date: Date) -> Bool {
  transfers = @replay.farm.events_on(date).transfers
  every moves in 0..=transfers.size { @replay.after_moves(@pen(date, moves), date, moves).fish > 0 }
    and every at, move in transfers {
      (from, to) = (@pen(date, at), @pen(date, at + 1))
      from == to or (from == move.from and to == move.to)
    }
}

// It was in a pen that had the course, at some time up to the end of the first `moves` transfers.
pub spec fn Fish.is_dosed_by(self, moves: Int) -> Bool {
  @course.first_dose <= @dosed_on <= @course.last_dose and any at in 0..=moves {
    id = @pen(@dosed_on, at)
    @replay.courses(id).has(@course) and @replay.after_moves(id, @dosed_on, at).groups.has(@group)
  }
}

// It may be among the survivors of the night before `date`, if its pen has any.
pub spec fn Fish.lives_until(self, date: Date) -> Bool {
  id = @last_pen(day_before(date))
  @pen(date, 0) == id and @replay.at_dawn(id, date).fish > 0
}

// The count then runs from that dose, which makes it another Fish.
pub spec fn Fish.is_dosed_again(self, date: Date) -> Bool {
  any moves in 0..=@replay.move_count(date) { @is_among(@replay.courses(@pen(date, moves)), date) }
}

pub spec fn Fish.is_among(self, courses: [Course], date: Date) -> Bool {
  any course in courses {
    course.medicine == @course.medicine and course.first_dose <= date <= course.last_dose
  }
}

// Wherever the fish has swum since any `start`, dosed or not, its pen's days without growth are at
// least its own.
pub proof fn lost_growth_is_counted(farm: Farm, fish: Fish, start: Date) {
  claim if project(farm) returns projected and identical(fish.replay, projected.replay(farm)) {
    every id, outlook in projected.outlooks {
      every day in outlook.days {
        if fish.swims_from(start, day.date) and fish.last_pen(day.date) == id {
          day.days_without_growth >= fish.days_without_growth(start, day.date)
        }
      }
    }
  }

  prove every date: Date { fish.is_counted_on(start, date) } by { count_follows(fish, start, date) }
}

pub spec fn Fish.swims_from(self, start: Date, date: Date) -> Bool {
  decreases age(date)

  if not @can_swim_route(date) { return false }
  if date <= start {
    date == start
  } else {
    @lives_until(date) and @swims_from(start, day_before(date))
  }
}

// The days from `start`, and before `date`, on which its pen had no temperature or estimate.
pub spec fn Fish.days_without_growth(self, start: Date, date: Date) -> Int {
  decreases age(date)

  if date <= start { return 0 }
  yesterday = day_before(date)
  earlier = @days_without_growth(start, yesterday)
  if @replay.temperatures.on(yesterday, @last_pen(yesterday)) is none {
    earlier + 1
  } else {
    earlier
  }
}

// The rest is the proofs, which follow the fish's debt, and then its days without growth, through
// each step of the replay.

spec fn Fish.is_owed_for(self, pen: PlainPen, date: Date) -> Bool {
  pen.groups.has(@group) and any debt in pen.debts {
    debt.group == @group
      and debt.medicine == @course.medicine
      and debt.owed >= @to_go(date)
      and debt.is_new == (date == @dosed_on)
  }
}

spec fn Fish.is_safe_on(self, day: Day) -> Bool {
  if @is_in_withdrawal(day.date) and day.agrees_with(@replay, @last_pen(day.date)) {
    @blocks(day)
  } else {
    true
  }
}

proof fn right_day_is_safe(fish: Fish, day: Day) {
  claim fish.is_safe_on(day)

  if fish.is_in_withdrawal(day.date) { debt_follows(fish, day.date) }
}

proof fn debt_follows(fish: Fish, date: Date) {
  require fish.is_in_withdrawal(date)
  decreases age(date)
  claim fish.is_owed_for(fish.replay.at_noon(fish.last_pen(date), date), date)

  if date > fish.dosed_on {
    debt_follows(fish, day_before(date))
    night_keeps(fish, date)
  }

  moves_keep(fish, date, fish.replay.move_count(date))
}

proof fn night_keeps(fish: Fish, date: Date) {
  spec yesterday = day_before(date)
  spec id = fish.pen(date, 0)

  require date > fish.dosed_on, fish.lives_until(date), fish.to_go(date) > 0
  require fish.is_owed_for(fish.replay.at_noon(id, yesterday), yesterday)

  claim fish.is_owed_for(fish.replay.at_dawn(id, date), date)

  spared = fish.replay.harvested(fish.replay.at_noon(id, yesterday), id, yesterday)
  alive = fish.replay.grown(fish.replay.surviving(spared, id, yesterday), id, yesterday)
  prove fish.replay.at_dawn(id, date) == alive.warmed(fish.replay.warmth(id, yesterday))
  prove fish.is_owed_for(alive, yesterday)
}

proof fn moves_keep(fish: Fish, date: Date, moves: Int) {
  spec replay = fish.replay
  spec id = fish.pen(date, moves)

  require 0 <= moves <= replay.move_count(date), fish.can_swim_route(date)
  require if date == fish.dosed_on {
    fish.is_dosed_by(moves)
  } else {
    fish.lives_until(date)
      and not fish.is_dosed_again(date)
      and fish.is_owed_for(replay.at_dawn(fish.pen(date, 0), date), date)
  }

  decreases moves

  claim fish.is_owed_for(replay.after_moves(id, date, moves), date)

  events = replay.farm.events_on(date)
  if moves == 0 {
    pen = stocked(replay.at_dawn(id, date), id, events.stockings)
    stocking_keeps(replay.at_dawn(id, date), id, events.stockings)
    if replay.farm.is_starting_count(id, date) {
      starts_empty(replay, id, date)
      doses_keep(fish, replay.kept_until(pen, id, date), replay.courses(id), date)
    } else {
      doses_keep(fish, pen, replay.courses(id), date)
    }
  } else {
    if date != fish.dosed_on or fish.is_dosed_by(moves - 1) { moves_keep(fish, date, moves - 1) }
    move = events.transfers[moves - 1]
    source = replay.after_moves(move.from, date, moves - 1)
    count = number_moved(move, events.transfers[moves..], events, source.fish)
    doses_keep(
      fish,
      replay.after_moves(id, date, moves - 1).joined_by(count, source),
      replay.courses(id),
      date,
    )
  }
}

proof fn doses_keep(fish: Fish, pen: PlainPen, courses: [Course], date: Date) {
  spec treated = dosed(pen, courses, date)
  claim treated.groups == pen.groups
  claim if fish.is_owed_for(pen, date)
      and (date == fish.dosed_on or not fish.is_among(courses, date)) {
    fish.is_owed_for(treated, date)
  }

  claim if date == fish.dosed_on
      and fish.course.first_dose <= date <= fish.course.last_dose
      and courses.has(fish.course)
      and pen.groups.has(fish.group) {
    fish.is_owed_for(treated, date)
  }

  if courses.size > 0 { doses_keep(fish, pen, courses[..courses.size - 1], date) }
}

proof fn stocking_keeps(pen: PlainPen, id: PenId, rows: [Stocking]) {
  claim stocked(pen, id, rows).debts == pen.debts
  claim every group in pen.groups { stocked(pen, id, rows).groups.has(group) }
  claim if every row in rows { row.pen != id } { stocked(pen, id, rows).fish == pen.fish }
}

// A pen has no fish until some are put in it.
proof fn starts_empty(replay: Replay, id: PenId, date: Date) {
  require every other, events in replay.farm.events { other >= date or not events.fills(id) }
  decreases age(date)
  claim replay.at_dawn(id, date).fish <= 0

  if not replay.farm.starts_by(date) {
    yesterday = day_before(date)
    starts_empty(replay, id, yesterday)
    stays_empty(replay, id, yesterday, replay.move_count(yesterday))
  }
}

proof fn stays_empty(replay: Replay, id: PenId, date: Date, moves: Int) {
  require replay.at_dawn(id, date).fish <= 0, not replay.farm.events_on(date).fills(id), moves >= 0
  claim replay.after_moves(id, date, moves).fish <= 0

  if moves > 0 { stays_empty(replay, id, date, moves - 1) }
}

spec fn Fish.is_counted_on(self, start: Date, date: Date) -> Bool {
  pen = @replay.at_noon(@last_pen(date), date)
  not @swims_from(start, date) or pen.days_without_growth >= @days_without_growth(start, date)
}

proof fn count_follows(fish: Fish, start: Date, date: Date) {
  decreases age(date)
  claim fish.is_counted_on(start, date)

  if fish.swims_from(start, date) {
    if date > start { count_follows(fish, start, day_before(date)) }
    moves_keep_count(fish, date, fish.replay.move_count(date))
  }
}

proof fn moves_keep_count(fish: Fish, date: Date, moves: Int) {
  spec replay = fish.replay
  spec id = fish.pen(date, moves)

  require 0 <= moves <= replay.move_count(date), fish.can_swim_route(date)
  decreases moves

  claim replay.after_moves(id, date, moves).days_without_growth
    >= replay.at_dawn(fish.pen(date, 0), date).days_without_growth

  if moves > 0 { moves_keep_count(fish, date, moves - 1) }
}
