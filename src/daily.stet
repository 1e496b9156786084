// The daily projection, which leaves out the days when a pen is empty.
import unicode
import ./projection { Day, Outlook }
import ./wording { degrees, kilograms }

pub fn text(outlook: Outlook) -> Text {
  var rows: List<List<Text>> = [
    ["Date", "Water C", "", "Fish", "Deaths", "Mean g", "Biomass kg", "Feed kg", "Harvest"],
  ]
  for day in outlook.days {
    if day.status is :empty { continue }
    rows.push([
      "{day.date}",
      day.temperature.map(reading => degrees(reading.celsius)) else "-",
      if day.temperature?.source == :forecast { "forecast" } else { "" },
      day.fish.with_commas(),
      day.deaths.with_commas(),
      mean_grams(day).to_fixed(0).with_commas(),
      kilograms(day.kilograms),
      day.feed_kilograms.map(feed => kilograms(feed)) else "-",
      wording.status(day),
    ])
  }

  if rows.size == 1 { return "" }
  table = unicode.format_table(rows, [:left, :right, :left, :right, :right, :right, :right, :right])
  "Pen {outlook.pen}\n{table}\n"
}

fn mean_grams(day: Day) -> F64 { day.kilograms / F64(day.fish) * 1000.0 }
