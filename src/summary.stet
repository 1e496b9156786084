// The end of the report: each cycle's earliest harvest, and what the reader should know about it.
import unicode
import ./cycle { Cycle }
import ./projection { Day, Outlook }
import ./wording { blockers, kilograms, longest_by_group }

pub fn text(outlooks: [Outlook]) -> Text {
  var rows: List<List<Text>> = [["Pen", "Earliest harvest", "Fish", "Biomass kg", "Held up by"]]
  for outlook in outlooks { rows.append(rows_for(outlook)) }
  var report = unicode.format_table(rows, [:left, :left, :right, :right])

  notes = outlooks.flat_map(outlook => notes_on(outlook))
  if not notes.is_empty() { report.add("\nNotes\n") }
  for note in notes { report.add("- {note}\n") }
  report
}

// A pen that never has fish has just one cycle, and keeps its row.
fn rows_for(outlook: Outlook) -> List<List<Text>> {
  var cycles = Cycle.split(outlook.days)
  if cycles.size > 1 { cycles.retain(cycle => cycle.days.any(day => day.fish > 0)) }
  cycles.map(cycle => row(outlook.pen, cycle))
}

fn row(pen: Str, cycle: Cycle) -> List<Text> {
  earliest = cycle.earliest_harvest() else {
    last = cycle.last_day()
    :blocked(holds) = last.status else return [pen, "none: empty"]
    verdict = if last.is_harvested_out() { wording.in_withdrawal } else { "BLOCKED: no date yet" }
    return [pen, verdict, "", "", blockers(holds)]
  }

  day = earliest.day
  date = wording.harvest_date(earliest)
  held_up_by = if earliest.days_before.last() is some(eve) and eve.status is :blocked(holds) {
    longest_by_group(holds)
      .map(hold => "{hold.group} ({hold.medicine}, last dose {hold.last_dose})")
      .join(", ")
  } else {
    ""
  }

  [pen, date, wording.fish(day.fish), kilograms(day.kilograms), held_up_by]
}

fn notes_on(outlook: Outlook) -> List<Text> {
  days = outlook.days
  remarks = [
    still_blocked(days),
    passing_clear_days(days),
    unread_before_count(outlook),
    estimated_days(days),
    days_without_growth(days),
    days_beyond_table(days),
  ]
  remarks.filter_map(remark => "{outlook.pen} {try remark}.")
}

fn still_blocked(days: [Day]) -> Text? {
  last = days[days.size - 1]
  if last.status is not :blocked(_) { return none }
  "is still blocked on {last.date}. To get a date, add its later temperatures"
}

fn passing_clear_days(days: [Day]) -> Text? {
  spells = Cycle.split(days).filter_map(cycle => {
    before_harvest = cycle.earliest_harvest()?.days_before else cycle.days
    dates_where(before_harvest, day => day.status.allows_harvest())
  })

  if spells.is_empty() { none } else { "is clear {spells.join(", ")}, but doesn't stay so" }
}

fn unread_before_count(outlook: Outlook) -> Text? {
  no_temperature(
    outlook.days,
    day => outlook.is_between_dose_and_count(day.date) and day.temperature?.degree_days() is none,
    "between a dose and its starting count, so no degree-days are counted then",
  )
}

fn estimated_days(days: [Day]) -> Text? {
  no_temperature(
    days,
    day => day.fish > 0 and day.temperature?.source == :estimate,
    "so an estimate is used for growth and feed, but adds no degree-days",
  )
}

// The last day comes after all the records, so it's no gap in them.
fn days_without_growth(days: [Day]) -> Text? {
  no_temperature(
    days[..days.size - 1],
    day => day.fish > 0 and day.temperature is none,
    "so no degree-days, growth or feed are counted then",
  )
}

fn no_temperature(days: [Day], matches: fn(Day) -> Bool, ending: Str) -> Text? {
  "has no temperature {try dates_where(days, matches)}, {ending}"
}

fn days_beyond_table(days: [Day]) -> Text? {
  dates = try dates_where(days, day => day.is_beyond_table)
  "is outside growth.csv {dates}, so the table's nearest edge is used"
}

// Words the matching days, as in "on 2027-01-04, from 2027-01-09 to 2027-01-12".
fn dates_where(days: [Day], matches: fn(Day) -> Bool) -> Text? {
  var spans = List<Text>()
  for run in days.chunks_by(day => matches(day)) {
    if not matches(run[0]) { continue }
    (first, last) = (run[0].date, run[run.size - 1].date)
    spans.push(if first == last { "on {first}" } else { "from {first} to {last}" })
  }

  if spans.is_empty() { none } else { spans.join(", ") }
}
