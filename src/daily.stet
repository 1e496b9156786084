// The daily projection, which leaves out the days when a pen is empty.
import csv
import unicode
import ./cycle { Cycle }
import ./projection { Day, Outlook }
import ./wording { degrees, kilograms }

table Column | heading: Str | alignment: unicode.Align {
  date       | "Date"       | :left
  water      | "Water C"    | :right
  source     | ""           | :left
  fish       | "Fish"       | :right
  harvested  | "Harvested"  | :right
  deaths     | "Deaths"     | :right
  mean       | "Mean g"     | :right
  biomass    | "Biomass kg" | :right
  feed       | "Feed kg"    | :right
  status     | "Harvest"    | :left
}

fn Column.cell(self, day: Day) -> Text {
  match self {
    :date => "{day.date}"
    :water => day.temperature.map(reading => degrees(reading.celsius)) else "-"
    :source => match day.temperature?.source {
      none | some(:measured) => ""
      some(source) => source.name
    }
    :fish => wording.fish(day.fish)
    :harvested => wording.fish(day.harvested())
    :deaths => wording.fish(day.deaths)
    :mean => day.mean_grams().to_fixed(0).with_commas()
    :biomass => kilograms(day.kilograms)
    :feed => day.feed_kilograms.map(feed => kilograms(feed)) else "-"
    :status => wording.clearance(day.status)
  }
}

// A farm without harvests has no column for them.
pub fn text(outlook: Outlook, has_harvests: Bool) -> Text {
  columns = Column.all.filter(column => has_harvests or column is not :harvested)
  var rows: List<List<Text>> = [columns.map(column => "{column.heading}")]
  for day in outlook.days {
    if day.status is not :empty { rows.push(columns.map(column => column.cell(day))) }
  }

  if rows.size == 1 { return "" }
  "Pen {outlook.pen}\n{unicode.format_table(rows, columns.map(column => column.alignment))}\n"
}

// The same days for a spreadsheet. An unknown value is an empty cell.
pub fn spreadsheet(outlooks: [Outlook]) -> Text {
  var sheet = csv.Writer.for_people(',', line_ending: :lf)
  sheet.write_row([
    "date", "pen", "temp_c", "source", "fish", "deaths", "mean_g", "biomass_kg", "feed_kg",
    "outside_table", "harvest", "earliest_harvest", "earliest_on_forecast", "harvested",
  ])
  for outlook in outlooks {
    for cycle in Cycle.split(outlook.days) { write_cycle(edit sheet, outlook.pen, cycle) }
  }

  sheet.take_text()
}

fn write_cycle(edit sheet: csv.Writer, pen: Str, cycle: Cycle) {
  earliest = cycle.earliest_harvest()
  earliest_date = earliest.map(harvest => "{harvest.day.date}") else ""
  on_forecast = earliest.map(harvest => yes_or_no(harvest.is_on_forecast)) else ""
  for day in cycle.days {
    if day.status is :empty { continue }
    sheet.write_row([
      "{day.date}",
      pen,
      day.temperature.map(reading => degrees(reading.celsius)) else "",
      day.temperature.map(reading => "{reading.source.name}") else "",
      "{day.fish}",
      "{day.deaths}",
      day.mean_grams().to_fixed(1),
      day.kilograms.to_fixed(1),
      day.feed_kilograms.map(feed => feed.to_fixed(1)) else "",
      yes_or_no(day.is_beyond_table),
      wording.clearance(day.status),
      earliest_date,
      on_forecast,
      "{day.harvested()}",
    ])
  }
}

fn yes_or_no(is_so: Bool) -> Text {
  if is_so { "yes" } else { "no" }
}
