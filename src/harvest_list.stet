// The list of harvests, with a row for each record.
import csv
import unicode
import ./outcome { Outcome }
import ./wording { blockers, kilograms }

pub fn text(outcomes: [Outcome]) -> Text {
  var rows: List<List<Text>> = [
    ["Pen", "Booked", "Date", "Fish", "Biomass kg", "Mean g", "Status", "Held up by"],
  ]
  for each in outcomes { rows.push(cells(each, figure => figure.with_commas())) }

  made = outcomes.filter_map(each => if each.fate is :made(harvest) { harvest } else { none })
  fish = made.sum(harvest => harvest.fish)
  rows.push([
    "Total",
    "",
    "",
    fish.with_commas(),
    kilograms(made.sum(harvest => harvest.kilograms)),
  ])
  "\nHarvests\n" + unicode.format_table(rows, [:left, :left, :left, :right, :right, :right])
}

pub fn spreadsheet(outcomes: [Outcome]) -> Text {
  var sheet = csv.Writer.for_people(',', line_ending: :lf)
  sheet.write_row([
    "pen", "booked", "date", "fish", "biomass_kg", "mean_g", "status", "held_up_by",
    "days_without_growth",
  ])
  for each in outcomes {
    var row = cells(each, figure => figure)
    row.push(if each.fate is :made(made) { "{made.day.days_without_growth}" } else { "" })
    sheet.write_row(row)
  }

  sheet.take_text()
}

fn cells(entry: Outcome, styled: fn(Str) -> Text) -> List<Text> {
  booked = "{entry.harvest.date}"
  :made(made) =
    entry.fate else return [entry.pen, booked, "", "", "", "", status(entry), held_up_by(entry)]
  [
    entry.pen,
    booked,
    "{made.day.date}",
    styled("{made.fish}"),
    styled(made.kilograms.to_fixed(1)),
    styled(made.day.mean_grams().to_fixed(1)),
    status(entry),
    held_up_by(entry),
  ]
}

fn status(entry: Outcome) -> Text {
  match entry.fate {
    :made(made) if made.day.status is :blocked(_) => wording.in_withdrawal
    :made(made) => wording.clearance(made.day.status)
    :lapsed => "lapsed"
    :waiting => "waiting"
  }
}

fn held_up_by(entry: Outcome) -> Text {
  obstacle = entry.held_up_by else return ""
  match obstacle {
    :groups(holds) => blockers(holds)
    :earlier_harvest => "earlier harvest"
    :weight => "weight"
  }
}
