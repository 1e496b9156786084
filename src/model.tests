// Compares the projection of generated farms with a slow model, which shares none of its code.
//
// The model never merges or drops anything. Each batch of fish keeps a diary of every dose and
// temperature that it has met, and a transfer copies every diary in the pen.
import ./helpers { Files, day }
import ./projection { project }

const pen_count = 3
const batch_size = 8

type PenNumber = Int where 0 <= it < pen_count
type Group = a | b | c
type Medicine = slice | salmosan
type Withdrawal = Int where 0 <= it <= 25
type Water = Int where -2 <= it <= 12
type Fraction = one | half | all_but_one | all
type Rows = missing | blank | measured(Water) | forecast(Water) | both(Water, Water)
type CourseDays = Int where 1 <= it <= 4

data Move { from: PenNumber, to: PenNumber, fraction: Fraction, prefers_all: Bool }
data Dose { pen: PenNumber, medicine: Medicine, withdrawal: Withdrawal, days: CourseDays }

data Plan {
  stocked: (PenNumber, Group)?,
  moves: [Move?; 2],
  dose: Dose?,
  died: (PenNumber, Fraction)?,
  water: [Rows; pen_count],
  farm_water: Rows,
}

fn Rows.measurement(self) -> Int? {
  if self is :measured(degrees) | :both(degrees, _) { degrees } else { none }
}

fn Rows.prediction(self) -> Int? {
  if self is :forecast(degrees) | :both(_, degrees) { degrees } else { none }
}

type Entry =
  | dosed(date: Int, medicine: Medicine, withdrawal: Int)
  | swam(date: Int, measured: Int?, forecast: Int?)

data Batch { group: Group, diary: List<Entry> }

data ModelPen {
  fish: Int = 0,
  batches: List<Batch> = [],
  // Until the pen has had fish, this is the diary that a starting count would come with.
  past: List<Entry>? = List<Entry>(),
}

// `dates` has the days of its doses so far.
data Course { dose: Dose, start: Int, dates: List<Int> = [] }

// A move that was made, and the number of fish that it left behind.
data Made { move: Move, count: Int, left: Int }

// The most that the batch owes for any dose that it hasn't yet waited out.
fn Batch.owed(self, trusts_forecasts: Bool = true) -> Int? {
  var debts = List<Int>()
  for at, entry in @diary {
    :dosed(dose_date, medicine, withdrawal) = entry else continue
    var sum = 0, is_over = false
    for later in @diary[at + 1..] {
      // The count runs from a medicine's last dose, unless that would shorten the wait.
      if later is :dosed(_, again, period) and again == medicine and period >= withdrawal - sum {
        is_over = true
      }

      :swam(date, measured, forecast) = later else continue
      celsius = if trusts_forecasts { measured else forecast } else { measured }
      if date > dose_date and celsius is some(degrees) { sum += degrees }
      if sum >= withdrawal { is_over = true }
    }

    if not is_over { debts.push(withdrawal - sum) }
  }

  debts.max()
}

fn ModelPen.part(self, fraction: Fraction) -> Int {
  match fraction {
    :one => min(1, @fish)
    :half => @fish / 2
    :all_but_one => max(@fish - 1, 0)
    :all => @fish
  }
}

fn ModelPen.lose(edit self, count: Int) {
  @fish -= count
  if @fish == 0 { @batches.clear() }
}

fn ModelPen.note(edit self, entry: Entry) {
  for edit batch in @batches { batch.diary.push(entry) }
  if edit @past is some(diary) { diary.push(entry) }
}

// What the report should say of a pen on a day. `owed` is by group.
data Expected { fish: Int, owed: List<Int?>, owes_by_measurements: Bool }

// Plays the plans, writing as files the records that are possible.
data Model {
  pens: List<ModelPen> = List.filled(pen_count, ModelPen {}),
  courses: List<Course> = [],
  files: Files = Files { stock: "" },
  expected: List<List<Expected>> = [],
}

fn Model.play(edit self, date: Int, plan: Plan) {
  if plan.stocked is some((pen, group)) { @stock(date, pen, group) }
  if plan.dose is some(dose) { @courses.push(Course { dose, start: date }) }

  var departed = List.filled(pen_count, List<Batch>()), made = List<Made>()
  @give_doses(date)
  for move in plan.moves.filter_map(each => each) {
    count = @pens[move.from].part(move.fraction)
    if count == 0 or move.from == move.to { continue }
    departed[move.from].extend(@pens[move.from].batches)
    @move(move, count)
    made.push(Made { move, count, left: @pens[move.from].fish })
    @give_doses(date)
  }

  @expected.push(List.filled_by(pen_count, pen => {
    batches = if @pens[pen].fish > 0 { @pens[pen].batches + departed[pen] } else { List<Batch>() }
    owed = Group.all.map(group => {
      batches.filter(batch => batch.group == group).filter_map(batch => batch.owed()).max()
    })

    owes_by_measurements = batches.any(batch => batch.owed(trusts_forecasts: false) is not none)
    Expected { fish: @pens[pen].fish, owed, owes_by_measurements }
  }))

  var recorded_dead = List.filled(pen_count, 0)
  if plan.died is some((pen, fraction)) {
    recorded_dead[pen] = @pens[pen].part(fraction)
    @pens[pen].lose(recorded_dead[pen])
    @files.deaths.add("{day(date)},P{pen + 1},{recorded_dead[pen]}\n")
  }

  @write_transfers(date, made, recorded_dead)
  @write_temperatures(date, "*", plan.farm_water)
  for pen, rows in plan.water {
    @write_temperatures(date, "P{pen + 1}", rows)
    measured = rows.measurement() else plan.farm_water.measurement()
    forecast = rows.prediction() else plan.farm_water.prediction()
    @pens[pen].note(:swam(date, measured, forecast))
  }
}

fn Model.stock(edit self, date: Int, pen: PenNumber, group: Group) {
  diary = @pens[pen].past.take() else List<Entry>()
  @pens[pen].fish += batch_size
  @pens[pen].batches.push(Batch { group, diary })
  @files.stock.add("{day(date)},P{pen + 1},{group.name},{batch_size},1000\n")
}

fn Model.move(edit self, move: Move, count: Int) {
  @forget_past(move.to)
  batches = copy @pens[move.from].batches
  @pens[move.to].batches.extend(batches)
  @pens[move.to].fish += count
  @pens[move.from].lose(count)
}

// A pen that turns out to have no starting count had no fish to dose.
fn Model.forget_past(edit self, pen: PenNumber) {
  if @pens[pen].past.take() is none { return }
  for edit course in @courses {
    if course.dose.pen == pen { course.dates.clear() }
  }
}

// A course is cut short by a day on which its pen has no fish.
fn Model.give_doses(edit self, date: Int) {
  for edit course in @courses {
    dose = course.dose
    is_cut_short = course.dates.last() is some(latest) and latest < date - 1
    if is_cut_short or date >= course.start + dose.days { continue }
    if @pens[dose.pen].fish == 0 and @pens[dose.pen].past is none { continue }
    @pens[dose.pen].note(:dosed(date, dose.medicine, dose.withdrawal))
    course.dates.push(date)
  }
}

// A move can be written as `all` if it leaves just the day's dead, or none in a pen that's
// refilled.
fn Model.write_transfers(edit self, date: Int, made: [Made], recorded_dead: [Int]) {
  for at, each in made {
    move = each.move
    is_refilled = made[at + 1..].any(later => later.move.to == move.from)
    is_all = each.left == if is_refilled { 0 } else { recorded_dead[move.from] }
    count = if is_all and move.prefers_all { "all" } else { "{each.count}" }
    @files.transfers.add("{day(date)},P{move.from + 1},P{move.to + 1},{count}\n")
  }
}

fn Model.write_temperatures(edit self, date: Int, pen: Str, rows: Rows) {
  edit file = @files.temperatures
  if rows is :blank { file.add("{day(date)},{pen},,measured\n") }
  if rows.measurement() is some(degrees) { file.add("{day(date)},{pen},{degrees},measured\n") }
  if rows.prediction() is some(degrees) { file.add("{day(date)},{pen},{degrees},forecast\n") }
}

// Ends every course, and writes its row.
fn Model.write_treatments(edit self) {
  for pen in 0..pen_count { @forget_past(pen) }
  for course in @courses {
    (some(first), some(last)) = (course.dates.first(), course.dates.last()) else continue
    dose = course.dose
    @files.treatments.add(
      "P{dose.pen + 1},{dose.medicine.name},{day(first)},{day(last)},{dose.withdrawal}\n"
    )
  }

  @courses.clear()
}

fn quiet_day() -> Plan {
  Plan {
    stocked: none,
    moves: [none, none],
    dose: none,
    died: none,
    water: [:missing; pen_count],
    farm_water: :missing,
  }
}

// The diaries can double with each move.
type Plans = List<Plan> where it.size <= 12

test "counts, blocks and the groups that are named match the model" (
  first_pen: PenNumber,
  plans: Plans,
) {
  // The first day has fish, and the last has a record, so that the projection covers every plan.
  first = Plan { ..quiet_day(), stocked: (first_pen, :a) }
  last = Plan { ..quiet_day(), stocked: (1, :b) }
  var model = Model {}
  for at, plan in [first] + plans + [last] { model.play(at + 1, plan) }
  model.write_treatments()
  model.play(plans.size + 3, quiet_day())

  for pen, outlook in project(model.files.farm()) {
    expect outlook.days.size == model.expected.size
    for at, actual in outlook.days {
      expected = model.expected[at][pen]
      expect actual.fish == expected.fish
      expect (actual.kilograms - F64(expected.fish)).abs() < 1e-9
      expect (actual.status is :clear)
        == (expected.fish > 0 and expected.owed.all(owed => owed is none))
      expect actual.rests_on_forecast == (actual.status is :clear and expected.owes_by_measurements)
      :blocked(holds) = actual.status else continue
      owed = Group.all.map(group => {
        holds.first_where(hold => hold.group == group.name).map(hold => hold.owed.to_int(:floor))
      })

      expect owed == expected.owed
    }
  }
}
