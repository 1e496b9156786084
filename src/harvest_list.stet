// The list of harvests, with a row for each record.
import csv
import unicode
import ./outcome { Obstacle, Outcome }
import ./wording { blockers, kilograms }

// One record's cells. A harvest that wasn't made has no date or figures.
data Row {
  pen: Text,
  booked: Text,
  date: Text = "",
  fish: Text = "",
  biomass_kg: Text = "",
  mean_g: Text = "",
  status: Text,
  held_up_by: Text,
  days_without_growth: Size? = none,  // Only the CSV has this.
}

pub fn text(outcomes: [Outcome]) -> Text {
  var rows: List<List<Text>> = [
    ["Pen", "Booked", "Date", "Fish", "Biomass kg", "Mean g", "Status", "Held up by"],
  ]
  for each in outcomes {
    row = Row.of(each)
    rows.push([
      row.pen,
      row.booked,
      row.date,
      row.fish.with_commas(),
      row.biomass_kg.with_commas(),
      row.mean_g.with_commas(),
      row.status,
      row.held_up_by,
    ])
  }

  fish = outcomes.sum(each => if each.fate is :made(made) { made.fish } else { 0 })
  biomass = outcomes.sum(each => if each.fate is :made(made) { made.kilograms } else { 0.0 })
  rows.push(["Total", "", "", fish.with_commas(), kilograms(biomass)])
  "\nHarvests\n" + unicode.format_table(rows, [:left, :left, :left, :right, :right, :right])
}

pub fn spreadsheet(outcomes: [Outcome]) -> Text {
  var sheet = csv.Writer.for_people(',', line_ending: :lf)
  sheet.write_row([
    "pen", "booked", "date", "fish", "biomass_kg", "mean_g", "status", "held_up_by",
    "days_without_growth",
  ])
  for each in outcomes {
    row = Row.of(each)
    sheet.write_row([
      row.pen,
      row.booked,
      row.date,
      row.fish,
      row.biomass_kg,
      row.mean_g,
      row.status,
      row.held_up_by,
      row.days_without_growth.map(days => "{days}") else "",
    ])
  }

  sheet.take_text()
}

fn Row.of(entry: Outcome) -> Row {
  pen = entry.pen
  booked = "{entry.harvest.date}"
  held_up_by = entry.waited_for.map(obstacle => obstacle_words(obstacle)) else ""
  match entry.fate {
    :lapsed => Row { pen, booked, status: "lapsed", held_up_by }
    :waiting => Row { pen, booked, status: "waiting", held_up_by }
    :made(made) => {
      (status, cause): (Text, Text) = if made.status is :blocked(holds) {
        (wording.in_withdrawal, blockers(holds))
      } else {
        (wording.clearance(made.status), held_up_by)
      }

      Row {
        pen,
        booked,
        date: "{made.date}",
        fish: "{made.fish}",
        biomass_kg: made.kilograms.to_fixed(1),
        mean_g: made.mean_grams.to_fixed(1),
        status,
        held_up_by: cause,
        days_without_growth: made.days_without_growth,
      }
    }
  }
}

fn obstacle_words(obstacle: Obstacle) -> Text {
  match obstacle {
    :groups(holds) => blockers(holds)
    :earlier_harvest => "earlier harvest"
    :weight => "weight"
  }
}
