// Compares the projection of generated farms with a slow model, which shares none of its code.
//
// The model never merges or drops anything. Each batch of fish keeps a diary of every dose and
// temperature that it has met, and a transfer copies every diary in the pen.
import ./harvest_check
import ./daily
import ./harvest_list
import ./helpers { Files, day, steady }
import ./outcome { Outcome }
import ./projection { Outlook, project }
import ./summary
import ./withdrawal { Hold }

const pen_count = 3
const batch_size = 8

type PenNumber = Int where 0 <= it < pen_count
type Group = a | b | c
type Medicine = slice | salmosan
type Withdrawal = Int where 0 <= it <= 25
type Water = Int where -2 <= it <= 12
type Fraction = one | half | all_but_one | all
type Rows = missing | blank | measured(Water) | forecast(Water) | both(Water, Water)
type Kilograms = Int where 1 <= it <= 4
type CourseDays = Int where 1 <= it <= 4

table DeathRate | percent: Str | per_thousand: Int {
  zero          | "0"          | 0
  low           | "4.5"        | 45
  high          | "30"         | 300
  total         | "100"        | 1000
}

// What's the same on every day. If `weights` is given, it has each pen's weight for new stock, and
// the fish grow. Otherwise they all stay at 1 kg.
data Setup {
  first_pen: PenNumber,
  mortality: [DeathRate; pen_count],
  weights: [Kilograms; pen_count]?,
}

// Returns the percentages of growth and of feed. growth.csv has just the corners of this surface.
fn Setup.rates(self, kilograms: F64, celsius: F64) -> (F64, F64) {
  if @weights is none { return (0.0, 1.0) }
  (weight, warmth) = (kilograms.clamp(1.5, 3.5), celsius.clamp(0.0, 10.0))
  (1.0 + warmth * (4.0 - weight) / 2.0, 5.0 - weight + warmth * weight / 4.0)
}

data Move { from: PenNumber, to: PenNumber, fraction: Fraction, prefers_all: Bool }
data Dose { pen: PenNumber, medicine: Medicine, withdrawal: Withdrawal, days: CourseDays }

type Wanted = Int where 1 <= it <= 10

// A planned harvest wants all of the fish if it has no count. Its weight is in kilograms.
type Order = done(Fraction, prefers_all: Bool) | planned(count: Wanted?, weight: Kilograms?)

data Booking { pen: PenNumber, order: Order }

data Plan {
  stocked: (PenNumber, Group)?,
  moves: [Move?; 2],
  dose: Dose?,
  bookings: [Booking?; 2],
  died: (PenNumber, Fraction)?,
  water: [Rows; pen_count],
  farm_water: Rows,
}

fn Rows.measurement(self) -> Int? {
  if self is :measured(degrees) | :both(degrees, _) { degrees } else { none }
}

fn Rows.prediction(self) -> Int? {
  if self is :forecast(degrees) | :both(_, degrees) { degrees } else { none }
}

// Returns a pen's temperature as a measurement or as a forecast, and never as both.
fn water_of(own: Rows, farm: Rows) -> (Int?, Int?) {
  if own.measurement() is some(degrees) { return (degrees, none) }
  if own.prediction() is some(degrees) {
    is_farm_as_cold = farm.measurement() is some(farm_degrees) and farm_degrees <= degrees
    if not is_farm_as_cold { return (none, degrees) }
  }

  if farm.measurement() is some(degrees) { (degrees, none) } else { (none, farm.prediction()) }
}

// The estimate for `plans[at]`, in thousandths, if that's in a run of at most seven days on which
// the pen has no temperature, between two on which it has one.
fn estimate_of(plans: [Plan], at: Int, pen: PenNumber) -> Int? {
  known = plans.map(plan => {
    (measured, forecast) = water_of(plan.water[pen], plan.farm_water)
    measured else forecast
  })

  if known[at] is not none { return none }
  first = try known[..at].find_last_where(each => each is not none)
  last = at + try known[at..].find_where(each => each is not none)
  if known[first + 1..last].size > 7 { return none }

  (from, to) = (1000 * try known[first], 1000 * try known[last])
  on_line = F64(from) + F64((to - from) * (at - first)) / F64(last - first)
  colder = on_line.floor()
  (if on_line - colder <= 0.5 { colder } else { colder + 1.0 }).to_int()
}

type Entry =
  | dosed(date: Int, medicine: Medicine, withdrawal: Int)
  | swam(date: Int, measured: Int?, forecast: Int?, estimate: Int?)

// A batch that a planned harvest took is gone, but its diary goes on.
data Batch { group: Group, stocked: Int, diary: List<Entry>, is_gone: Bool = false }

// One group's part of a pen.
data Share { fish: F64 = 0.0, kilograms: F64 = 0.0 }

data ModelPen {
  fish: Int = 0,
  batches: List<Batch> = [],
  harvested: List<Batch> = [],  // These were taken from this pen by planned harvests.
  shares: List<Share> = Group.all.map(_ => Share {}),
  thousandths_dying: Int = 0,
  // Until the pen has had fish, this is the diary that a starting count would come with.
  past: List<Entry>? = List<Entry>(),
}

// `dates` has the days of its doses so far.
data Course { dose: Dose, start: Int, dates: List<Int> = [] }

// A move that was made, and the number of fish that it left behind.
data Made { move: Move, count: Int, left: Int }

// A row of harvests.csv, and what the list should say of it.
data Record {
  booking: Booking,
  booked: Int,
  count: Text,
  status: Text = "waiting",
  held_up_by: Text = "",
  made: Yield? = none,
}

data Yield { date: Int, fish: Int, kilograms: F64, days_without_growth: Int }

// The most that the batch owes for any dose that it hasn't yet waited out, in thousandths.
fn Batch.owed(self, trusts_forecasts: Bool = true) -> Int? {
  var debts = List<Int>()
  for at, entry in @diary {
    :dosed(dose_date, medicine, degree_days) = entry else continue
    withdrawal = 1000 * degree_days
    var sum = 0, is_over = false
    for later in @diary[at + 1..] {
      // The count runs from a medicine's last dose, unless that would shorten the wait.
      if later is :dosed(_, again, period)
          and again == medicine
          and 1000 * period >= withdrawal - sum {
        is_over = true
      }

      :swam(date, measured, forecast, estimate) = later else continue
      celsius = if trusts_forecasts { measured else forecast } else { measured }
      if date > dose_date and celsius is some(degrees) { sum += 1000 * degrees }

      // An estimate never counts toward clearance, but a frost counts against it.
      if date > dose_date and trusts_forecasts and estimate is some(frost) and frost < 0 {
        sum += frost
      }

      if sum >= withdrawal { is_over = true }
    }

    if not is_over { debts.push(withdrawal - sum) }
  }

  debts.max()
}

fn Batch.days_without_growth(self) -> Int {
  @diary.count(entry => entry is :swam(date, none, none, none) and date >= @stocked)
}

fn Fraction.of(self, fish: Int) -> Int {
  match self {
    :one => min(1, fish)
    :half => fish / 2
    :all_but_one => max(fish - 1, 0)
    :all => fish
  }
}

fn ModelPen.all_batches(self) -> List<Batch> { @batches + @harvested }

fn ModelPen.days_without_growth(self) -> Int {
  @batches.filter(batch => not batch.is_gone).map(batch => batch.days_without_growth()).max() else 0
}

// Returns each group's part of the fish that went.
fn ModelPen.lose(edit self, count: Int) -> List<Share> {
  if count == 0 { return [] }
  lost = @shares_of(count)
  @shares = @shares_of(@fish - count)
  @fish -= count
  if @fish == 0 { self = ModelPen { past: none, harvested: @harvested } }
  lost
}

fn ModelPen.shares_of(self, count: Int) -> List<Share> {
  part = F64(count) / F64(@fish)
  @shares.map(share => Share { fish: share.fish * part, kilograms: share.kilograms * part })
}

fn Share.add(edit self, other: Share) {
  @fish += other.fish
  @kilograms += other.kilograms
}

fn ModelPen.expect_deaths(edit self, rate: DeathRate) -> Int {
  var dead = 0
  @thousandths_dying += @fish * rate.per_thousand
  while @thousandths_dying >= 1000 {
    @thousandths_dying -= 1000
    if @fish - dead > 1 { dead += 1 }
  }

  dead
}

fn ModelPen.feed(self, setup: Setup, celsius: F64) -> F64 {
  @shares
    .filter(share => share.fish > 0.0)
    .sum(share => share.kilograms * setup.rates(share.kilograms / share.fish, celsius).1 / 100.0)
}

fn ModelPen.grow(edit self, setup: Setup, celsius: F64) {
  for edit share in @shares {
    if share.fish == 0.0 { continue }
    share.kilograms *= 1.0 + setup.rates(share.kilograms / share.fish, celsius).0 / 100.0
  }
}

fn ModelPen.note(edit self, entry: Entry) {
  groups = @batches.filter(batch => not batch.is_gone).map(batch => batch.group)
  for edit batch in @batches {
    if entry is :swam(..) or groups.has(batch.group) { batch.diary.push(entry) }
  }

  for edit batch in @harvested {
    if entry is :swam(..) { batch.diary.push(entry) }
  }

  if edit @past is some(diary) { diary.push(entry) }
}

// What the report should say of a pen on a day. `owed` is by group.
data Expected {
  fish: Int,
  owed: List<Int?>,
  owes_by_measurements: Bool,
  kilograms: F64,
  days_without_growth: Int,
  harvested: Int = 0,
  deaths: Int = 0,
  celsius: F64? = none,
  feed: F64? = none,
  ends_cycle: Bool = false,
}

fn Expected.is_blocked(self) -> Bool { @owed.any(owed => owed is not none) }

fn Expected.is_clear(self) -> Bool { @fish > 0 and not @is_blocked() }

// Plays the plans, writing as files the records that are possible.
data Model {
  setup: Setup,
  pens: List<ModelPen> = List.filled(pen_count, ModelPen {}),
  courses: List<Course> = [],
  records: List<Record> = [],
  files: Files = Files { stock: "" },
  expected: List<List<Expected>> = [],
}

fn Model.new(setup: Setup) -> Model {
  var files = Files { pens: "", stock: "", growth: "" }
  for pen, rate in setup.mortality { files.pens.add("P{pen + 1},{rate.percent}\n") }
  for (grams, celsius) in [(1500, 0), (1500, 10), (3500, 0), (3500, 10)] {
    (growth, feed) = setup.rates(F64(grams) / 1000.0, F64(celsius))
    files.growth.add("{grams},{celsius},{growth},{feed}\n")
  }

  Model { setup, files }
}

fn Model.play(edit self, date: Int, plans: [Plan]) {
  plan = plans[date - 1]
  if plan.stocked is some((pen, group)) { @stock(date, pen, group) }
  if plan.dose is some(dose) { @courses.push(Course { dose, start: date }) }

  var departed = List.filled(pen_count, List<Batch>()), made = List<Made>()
  @give_doses(date)
  for move in plan.moves.filter_map(each => each) {
    count = move.fraction.of(@pens[move.from].fish)
    if count == 0 or move.from == move.to { continue }
    departed[move.from].extend(@pens[move.from].all_batches())
    @move(move, count)
    made.push(Made { move, count, left: @pens[move.from].fish })
    @give_doses(date)
  }

  @expected.push(List.filled_by(pen_count, pen => {
    batches = if @pens[pen].fish > 0 {
      @pens[pen].all_batches() + departed[pen]
    } else {
      List<Batch>()
    }

    owed = Group.all.map(group => {
      batches.filter(batch => batch.group == group).filter_map(batch => batch.owed()).max()
    })

    owes_by_measurements = batches.any(batch => batch.owed(trusts_forecasts: false) is not none)
    kilograms = @pens[pen].shares.sum(share => share.kilograms)
    days_without_growth = @pens[pen].days_without_growth()
    Expected { fish: @pens[pen].fish, owed, owes_by_measurements, kilograms, days_without_growth }
  }))

  var recorded_dead = List.filled(pen_count, 0)
  if plan.died is some((pen, fraction)) {
    recorded_dead[pen] = fraction.of(@pens[pen].fish)
    @files.deaths.add("{day(date)},P{pen + 1},{recorded_dead[pen]}\n")
  }

  for booking in plan.bookings.filter_map(each => each) {
    @book(date, booking, recorded_dead[booking.pen])
  }

  for pen in 0..pen_count { @try_planned(date, pen, recorded_dead[pen]) }

  @write_transfers(date, made, recorded_dead)
  @write_temperatures(date, "*", plan.farm_water)
  for pen, rows in plan.water {
    @write_temperatures(date, "P{pen + 1}", rows)
    (measured, forecast) = water_of(rows, plan.farm_water)
    estimate = estimate_of(plans, date - 1, pen)
    @pens[pen].note(:swam(date, measured, forecast, estimate))

    is_recorded = plans[date - 1..].any(each => each.died is some((named, _)) and named == pen)
    celsius = (measured else forecast).map(degrees => F64(degrees))
      else estimate.map(thousandths => F64(thousandths) / 1000.0)
    @end_day(date, pen, celsius, if is_recorded { recorded_dead[pen] } else { none })
  }
}

fn Model.end_day(edit self, date: Int, number: PenNumber, celsius: F64?, recorded_dead: Int?) {
  edit pen = @pens[number]
  edit expected = @expected[date - 1][number]
  expected.celsius = celsius
  expected.feed = celsius.map(degrees => pen.feed(@setup, degrees))
  expected.deaths = recorded_dead else pen.expect_deaths(@setup.mortality[number])
  _ = pen.lose(expected.deaths)
  expected.ends_cycle = expected.harvested > 0 and pen.fish == 0
  if celsius is some(degrees) { pen.grow(@setup, degrees) }
  for edit record in @records {
    if pen.fish == 0 and record.booking.pen == number and record.status == "waiting" {
      record.status = "lapsed"
      record.held_up_by = ""
    }
  }
}

// A done harvest is made at once, or left out if it isn't possible.
fn Model.book(edit self, date: Int, booking: Booking, dead: Int) {
  match booking.order {
    :planned(wanted, _) => {
      count = wanted.map(fish => "{fish}") else "all"
      @records.push(Record { booking, booked: date, count })
    }
    :done(fraction, prefers_all) => {
      live = @pens[booking.pen].fish - dead
      fish = fraction.of(live)
      if fish == 0 { return }
      if fish == live { @pens[booking.pen].harvested.clear() }
      count = if fish == live and prefers_all { "all" } else { "{fish}" }
      @records.push(Record { booking, booked: date, count })
      @harvest(date, @records.size - 1, fish)
    }
  }
}

// Gives each of the pen's waiting harvests its reason for today, or makes it.
fn Model.try_planned(edit self, date: Int, pen: PenNumber, dead: Int) {
  row = copy @expected[date - 1][pen]
  var is_next = true
  for at in 0..@records.size {
    if @records[at].booking.pen != pen or @records[at].status != "waiting" { continue }
    :planned(wanted, weight) = @records[at].booking.order else continue
    live = @pens[pen].fish - dead
    tenths_of_grams = (row.kilograms / F64(row.fish) * 10_000.0).round()
    if row.is_blocked() {
      @records[at].held_up_by = "{row.owed}"
    } else if not is_next {
      @records[at].held_up_by = "earlier harvest"
    } else if weight is some(least) and tenths_of_grams < F64(least) * 10_000.0 {
      @records[at].held_up_by = "weight"
    } else if live > 0 {
      gone = @pens[pen].batches.map(batch => Batch { ..batch, is_gone: true })
      @pens[pen].harvested.append(gone)
      @harvest(date, at, min(wanted else live, live))
    }

    is_next = false
  }
}

fn Model.harvest(edit self, date: Int, at: Size, fish: Int) {
  edit record = @records[at]
  edit row = @expected[date - 1][record.booking.pen]
  kilograms = @pens[record.booking.pen].lose(fish).sum(share => share.kilograms)
  row.harvested += fish
  record.made = Yield { date, fish, kilograms, days_without_growth: row.days_without_growth }
  record.status = if row.owes_by_measurements { "clear_on_forecast" } else { "clear" }
  if row.is_blocked() {
    record.status = "in_withdrawal"
    record.held_up_by = "{row.owed}"
  }
}

fn Model.stock(edit self, date: Int, pen: PenNumber, group: Group) {
  diary = @pens[pen].past.take() else List<Entry>()
  weight = @setup.weights.map(weights => Int(weights[pen])) else 1
  @pens[pen].fish += batch_size
  @pens[pen].shares[Int(group)].add(Share {
    fish: F64(batch_size),
    kilograms: F64(batch_size * weight),
  })

  @pens[pen].batches.push(Batch { group, stocked: date, diary })
  @files.stock.add("{day(date)},P{pen + 1},{group.name},{batch_size},{weight * 1000}\n")
}

fn Model.move(edit self, move: Move, count: Int) {
  @forget_past(move.to)
  batches = @pens[move.from].all_batches()
  @pens[move.to].batches.extend(batches)
  @pens[move.to].fish += count
  moved = @pens[move.from].lose(count)
  for group, share in moved { @pens[move.to].shares[group].add(share) }
}

// A pen that turns out to have no starting count had no fish to dose.
fn Model.forget_past(edit self, pen: PenNumber) {
  if @pens[pen].past.take() is none { return }
  for edit course in @courses {
    if course.dose.pen == pen { course.dates.clear() }
  }
}

// A course is cut short by a day on which its pen has no fish.
fn Model.give_doses(edit self, date: Int) {
  for edit course in @courses {
    dose = course.dose
    is_cut_short = course.dates.last() is some(latest) and latest < date - 1
    if is_cut_short or date >= course.start + dose.days { continue }
    if @pens[dose.pen].fish == 0 and @pens[dose.pen].past is none { continue }
    @pens[dose.pen].note(:dosed(date, dose.medicine, dose.withdrawal))
    course.dates.push(date)
  }
}

// A move can be written as `all` if it leaves just the day's dead, or none in a pen that's
// refilled.
fn Model.write_transfers(edit self, date: Int, made: [Made], recorded_dead: [Int]) {
  for at, each in made {
    move = each.move
    is_refilled = made[at + 1..].any(later => later.move.to == move.from)
    is_all = each.left == if is_refilled { 0 } else { recorded_dead[move.from] }
    count = if is_all and move.prefers_all { "all" } else { "{each.count}" }
    @files.transfers.add("{day(date)},P{move.from + 1},P{move.to + 1},{count}\n")
  }
}

fn Model.write_temperatures(edit self, date: Int, pen: Str, rows: Rows) {
  edit file = @files.temperatures
  if rows is :blank { file.add("{day(date)},{pen},,measured\n") }
  if rows.measurement() is some(degrees) { file.add("{day(date)},{pen},{degrees},measured\n") }
  if rows.prediction() is some(degrees) { file.add("{day(date)},{pen},{degrees},forecast\n") }
}

// Ends every course, and writes its row.
fn Model.write_treatments(edit self) {
  for pen in 0..pen_count { @forget_past(pen) }
  for course in @courses {
    (some(first), some(last)) = (course.dates.first(), course.dates.last()) else continue
    dose = course.dose
    @files.treatments.add(
      "P{dose.pen + 1},{dose.medicine.name},{day(first)},{day(last)},{dose.withdrawal}\n"
    )
  }

  @courses.clear()
}

// The file has the latest dates first, so that its order isn't the order in line.
fn Model.write_harvests(edit self) {
  @records.sort_by(record => -record.booked)
  for record in @records {
    kind = match record.booking.order {
      :done(..) => "done,"
      :planned(_, weight) => "planned,{weight.map(least => "{least}000") else ""}"
    }

    @files.harvests.add("{day(record.booked)},P{record.booking.pen + 1},{record.count},{kind}\n")
  }
}

fn quiet_day() -> Plan {
  Plan {
    stocked: none,
    moves: [none, none],
    dose: none,
    bookings: [none, none],
    died: none,
    water: [:missing; pen_count],
    farm_water: :missing,
  }
}

// The diaries can double with each move.
type Plans = List<Plan> where it.size <= 12

test "counts, weights, blocks and the groups that are named match the model" (
  setup: Setup,
  plans: Plans,
) {
  compare(setup, plans.map(plan => Plan { ..plan, bookings: [none, none] }))
}

test "a farm with harvests, and what becomes of each, match the model" (
  setup: Setup,
  plans: Plans,
) {
  compare(setup, plans)
}

// Few generated farms have a planned harvest that rests on a forecast, so these start with one.
test "a farm whose fish were harvested on a forecast matches the model" (
  setup: Setup,
  count: Wanted?,
  plans: Plans,
) {
  pen = setup.first_pen
  dosed = Plan {
    ..quiet_day(),
    dose: Dose { pen, medicine: :slice, withdrawal: 24, days: 1 },
    bookings: [Booking { pen, order: :planned(count, none) }, none],
  }

  warm = Plan { ..quiet_day(), farm_water: :forecast(12) }
  compare(setup, [dosed, warm, warm, quiet_day()] + plans)
}

// Few farms have gaps of about a week, so these have no temperatures between their first and last
// plans.
test "a farm with one long gap in its temperatures matches the model" (
  setup: Setup,
  before: Water,
  after: Water,
  plans: Plans,
) {
  unread = plans.map(plan => Plan { ..plan, water: [:missing; pen_count], farm_water: :blank })
  first = Plan { ..quiet_day(), farm_water: :measured(before) }
  compare(setup, [first] + unread + [Plan { ..quiet_day(), farm_water: :forecast(after) }])
}

// Few farms have a pen that's harvested out again and again, so these keep all their records to one
// pen.
test "a pen that goes through several cycles matches the model" (setup: Setup, plans: Plans) {
  compare(setup, plans.map(plan => plan.kept_to(setup.first_pen)))
}

fn Plan.kept_to(self, pen: PenNumber) -> Plan {
  var bookings = @bookings
  for edit slot in bookings { slot = slot.map(each => Booking { ..each, pen }) }
  Plan {
    ..self,
    stocked: @stocked.map(((_, group)) => (pen, group)),
    dose: @dose.map(dose => Dose { ..dose, pen }),
    bookings,
    died: @died.map(((_, fraction)) => (pen, fraction)),
  }
}

// The fish grow by a tenth a day in any water. There are no harvests, since more temperatures
// could move a planned one.
test "no weight that check gives lacks more days of growth than it says" (
  setup: Setup,
  plans: Plans,
) {
  model = played(setup, plans.map(plan => Plan { ..plan, bookings: [none, none] }))
  files = Files { ..model.files, treatments: "", growth: "1000,10,10,1" }
  complete = Files { ..files, temperatures: steady("*", 1, model.expected.size, 10) }
  grown = project(complete.farm()).outlooks
  for pen, outlook in project(files.farm()).outlooks {
    for at, row in outlook.days {
      warning = harvest_check.answer(outlook, row.date).text.lines().get(1)
      days = warning?.words().last()?.trim_suffix(".").to_int() else 0
      expect row.kilograms * F64(1.1).powi(days) >= grown[pen].days[at].kilograms - 1e-9
    }
  }
}

fn played(setup: Setup, plans: [Plan]) -> Model {
  // The first day has fish, and the last has a record, so that the projection covers every plan.
  first = Plan { ..quiet_day(), stocked: (setup.first_pen, :a) }
  last = Plan { ..quiet_day(), stocked: (1, :b) }
  all_plans = [first] + plans + [last]
  var model = Model.new(setup)
  for date in 1..=all_plans.size { model.play(date, all_plans) }
  model.write_treatments()
  model.play(all_plans.size + 1, all_plans + [quiet_day()])
  model.write_harvests()
  model
}

fn compare(setup: Setup, plans: [Plan]) {
  model = played(setup, plans)
  projected = project(model.files.farm())

  // The program rounds a group's part to a millionth of a fish, which shows if weights differ.
  tolerance = if setup.weights is none { 1e-9 } else { 1e-3 }
  for pen, outlook in projected.outlooks {
    expect outlook.days.size == model.expected.size
    for at, actual in outlook.days {
      expected = model.expected[at][pen]
      expect actual.fish == expected.fish
      expect actual.harvested() == expected.harvested
      expect actual.deaths == expected.deaths
      expect (actual.kilograms - expected.kilograms).abs() < tolerance
      expect actual.temperature.map(reading => F64(reading.celsius)) == expected.celsius
      expect (actual.feed_kilograms is none) == (expected.feed is none)
      expect ((actual.feed_kilograms else 0.0) - (expected.feed else 0.0)).abs() < tolerance
      expect actual.status.allows_harvest()
        == (expected.fish > 0 and expected.owed.all(owed => owed is none))
      expect (actual.status is :clear_on_forecast)
        == (actual.status.allows_harvest() and expected.owes_by_measurements)
      :blocked(holds) = actual.status else continue
      expect owed_by_group(holds) == expected.owed
    }

    days = model.expected.map(pens => pens[pen])
    compare_earliest_harvests(outlook, days)
    compare_warnings(outlook, days)
  }

  outcomes = outcome.list(projected)
  expect outcomes.size == model.records.size
  for at, actual in outcomes { compare_outcome(actual, model.records[at], tolerance) }

  listed = harvest_list.spreadsheet(outcomes)
  expect listed.lines()[1..].map(row => "{row.split(',').last() else never}")
    == model.records.map(record => record.made.map(made => "{made.days_without_growth}") else "")
}

// Reads back what `check` says of days without growth. The last date is after the projection.
fn compare_warnings(outlook: Outlook, days: [Expected]) {
  for number in 1..=days.size + 1 {
    expected = days[min(number, days.size) - 1]
    answer = harvest_check.answer(outlook, day(number)).text
    if expected.is_clear() and expected.days_without_growth > 0 {
      warning = "Days without growth, for lack of a temperature: {expected.days_without_growth}."
      expect answer.lines()[1..].join("\n") == warning
    } else {
      expect not answer.contains("growth")
    }
  }
}

fn compare_outcome(actual: Outcome, expected: Record, tolerance: F64) {
  expect actual.pen == "P{expected.booking.pen + 1}"
  expect actual.harvest.date == day(expected.booked)
  expect expected.held_up_by == match actual.waited_for {
    none if actual.fate is :made(made) and made.status is :blocked(holds) =>
      "{owed_by_group(holds)}"
    none => ""
    some(:groups(holds)) => "{owed_by_group(holds)}"
    some(:earlier_harvest) => "earlier harvest"
    some(:weight) => "weight"
  }

  match actual.fate {
    :lapsed => expect expected.status == "lapsed"
    :waiting => expect expected.status == "waiting"
    :made(made) => {
      expect expected.status == match made.status {
        :empty => "empty"
        :blocked(_) => "in_withdrawal"
        :clear_on_forecast => "clear_on_forecast"
        :clear => "clear"
      }

      taken = expected.made else panic("it has the status of one that was made")
      expect (made.date, made.fish) == (day(taken.date), taken.fish)
      expect (made.kilograms - taken.kilograms).abs() < tolerance
      expect (made.mean_grams / 1000.0 - taken.kilograms / F64(taken.fish)).abs() < tolerance
    }
  }
}

fn owed_by_group(holds: [Hold]) -> List<Int?> {
  Group.all.map(group => {
    holds.first_where(hold => hold.group == group.name).map(hold => hold.owed.units)
  })
}

fn positions(days: [Expected]) -> List<Int> { List.filled_by(days.size, at => Int(at)) }

// Returns the positions of all the days that are in the same cycle as `days[at]`.
fn cycle_around(days: [Expected], at: Int) -> List<Int> {
  positions(days).filter(other => {
    not days[min(at, other)..max(at, other)].any(each => each.ends_cycle)
  })
}

data Earliest { at: Int, is_forecast: Bool }

fn earliest_around(days: [Expected], at: Int) -> Earliest? {
  cycle = cycle_around(days, at)
  for skipped, first in cycle {
    rest = cycle[skipped..].map(later => days[later])
    if rest.all(each => each.is_clear()) {
      return Earliest { at: first, is_forecast: rest.any(each => each.owes_by_measurements) }
    }
  }

  none
}

fn Earliest.words(self) -> Text {
  "{day(@at + 1)}{if @is_forecast { " (forecast)" } else { "" }}"
}

// Reads back every place where a pen's earliest harvests are printed.
fn compare_earliest_harvests(outlook: Outlook, days: [Expected]) {
  compare_spreadsheet(daily.spreadsheet([outlook]), days)
  report = summary.text([outlook])
  compare_summary(report, outlook.pen, days)
  compare_passing_days(report, outlook.pen, days)

  // The last of these dates is after the projection.
  for number in 1..=days.size + 1 {
    at = min(number, days.size) - 1
    if not days[at].is_blocked() { continue }
    advice = earliest_around(days, at).map(first => "Its earliest harvest is {first.words()}.")
      else "The records give it no harvest date yet."
    expect harvest_check.answer(outlook, day(number)).text.lines()[1] == advice
  }
}

fn compare_spreadsheet(sheet: Str, days: [Expected]) {
  rows = sheet.replace(`"`, "")
  printed = rows.lines()[1..].map(row => row.split(',').list().last_items(3)[..2].join(","))
  expect printed == positions(days).filter(at => days[at].fish > 0).map(at => {
    first = earliest_around(days, at) else return ","
    "{day(first.at + 1)},{if first.is_forecast { "yes" } else { "no" }}"
  })
}

fn compare_summary(report: Str, pen: Str, days: [Expected]) {
  var cycles = positions(days).map(at => cycle_around(days, at))
  cycles.dedup()
  if days.any(each => each.fish > 0) { cycles.retain(cycle => cycle.any(at => days[at].fish > 0)) }

  rows = report.lines().filter(line => line.starts_with(pen))
  expect rows.size == cycles.size
  for number, cycle in cycles {
    last = days[cycle[cycle.size - 1]]
    (opening, owed): (Text, List<Int?>) = if earliest_around(days, cycle[0]) is some(first) {
      owed_before = if cycle.has(first.at - 1) { days[first.at - 1].owed } else { List<Int?>() }
      ("{first.words()} {days[first.at].fish} ", owed_before)
    } else if last.is_blocked() {
      (if last.ends_cycle { "IN WITHDRAWAL " } else { "BLOCKED: no date yet " }, last.owed)
    } else {
      ("none: empty", [])
    }

    row = rows[number].words().list().join(" ")
    expect row.starts_with("{pen} {opening}")
    for at, group in Group.all {
      expect row.contains(" {group.name} (") == (owed.get(at) is some(some(_)))
    }
  }
}

// The note has the clear days that come before their cycle's earliest harvest, or that have none.
fn compare_passing_days(report: Str, pen: Str, days: [Expected]) {
  var spans = List<(Int, Int)>()
  for at, each in days {
    if not each.is_clear() or (earliest_around(days, at) is some(first) and first.at <= at) {
      continue
    }

    if edit spans.last() is some(span) and span.1 == at - 1 {
      span.1 = at
    } else {
      spans.push((at, at))
    }
  }

  dates = spans.map(((from, to)) => {
    if from == to { "on {day(from + 1)}" } else { "from {day(from + 1)} to {day(to + 1)}" }
  })

  note = report.lines().first_where(line => line.contains("doesn't stay")) else ""
  expect note
    == if dates.is_empty() {
      ""
    } else {
      "- {pen} is clear {dates.join(", ")}, but doesn't stay so."
    }
}
