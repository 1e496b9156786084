// The list of harvests, with a row for each record.
import csv
import ./outcome { Outcome }
import ./wording { blockers }

pub fn spreadsheet(outcomes: [Outcome]) -> Text {
  var sheet = csv.Writer.for_people(',', line_ending: :lf)
  sheet.write_row(["pen", "booked", "date", "fish", "biomass_kg", "mean_g", "status", "held_up_by"])
  for each in outcomes { sheet.write_row(cells(each)) }
  sheet.take_text()
}

fn cells(entry: Outcome) -> List<Text> {
  booked = "{entry.harvest.date}"
  :made(made) =
    entry.fate else return [entry.pen, booked, "", "", "", "", status(entry), held_up_by(entry)]
  [
    entry.pen,
    booked,
    "{made.date}",
    "{made.fish}",
    made.kilograms.to_fixed(1),
    made.mean_grams.to_fixed(1),
    status(entry),
    held_up_by(entry),
  ]
}

fn status(entry: Outcome) -> Text {
  match entry.fate {
    :made(made) => match made.clearance {
      :clear => "clear"
      :clear_on_forecast => "clear on forecast"
      :in_withdrawal => "IN WITHDRAWAL"
    }
    :lapsed => "lapsed"
    :waiting => "waiting"
  }
}

fn held_up_by(entry: Outcome) -> Text {
  obstacle = entry.held_up_by else return ""
  match obstacle {
    :groups(holds) => blockers(holds)
    :earlier_harvest => "earlier harvest"
    :weight => "weight"
  }
}
