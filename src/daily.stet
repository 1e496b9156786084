// The daily projection, which leaves out the days when a pen is empty.
import csv
import unicode
import ./cycle { Cycle }
import ./projection { Outlook }
import ./wording { degrees, kilograms }

const harvested_column = 4

// A farm without harvests has no column for them.
pub fn text(outlook: Outlook, has_harvests: Bool) -> Text {
  var rows: List<List<Text>> = [
    [
      "Date", "Water C", "", "Fish", "Harvested", "Deaths", "Mean g", "Biomass kg", "Feed kg",
      "Harvest",
    ],
  ]
  for day in outlook.days {
    if day.status is :empty { continue }
    rows.push([
      "{day.date}",
      day.temperature.map(reading => degrees(reading.celsius)) else "-",
      if day.temperature?.source is some(source) and source is not :measured {
        source.name
      } else {
        ""
      },
      day.fish.with_commas(),
      day.harvested().with_commas(),
      day.deaths.with_commas(),
      day.mean_grams().to_fixed(0).with_commas(),
      kilograms(day.kilograms),
      day.feed_kilograms.map(feed => kilograms(feed)) else "-",
      wording.clearance(day.status),
    ])
  }

  if rows.size == 1 { return "" }
  var alignments: List<unicode.Align> = [
    :left,
    :right,
    :left,
    :right,
    :right,
    :right,
    :right,
    :right,
    :right,
  ]
  if not has_harvests {
    for edit row in rows { _ = row.remove(harvested_column) }
    _ = alignments.remove(harvested_column)
  }

  "Pen {outlook.pen}\n{unicode.format_table(rows, alignments)}\n"
}

// The same days for a spreadsheet. An unknown value is an empty cell.
pub fn spreadsheet(outlooks: [Outlook]) -> Text {
  var sheet = csv.Writer.for_people(',', line_ending: :lf)
  sheet.write_row([
    "date", "pen", "temp_c", "source", "fish", "deaths", "mean_g", "biomass_kg", "feed_kg",
    "outside_table", "harvest", "earliest_harvest", "earliest_on_forecast", "harvested",
  ])
  for outlook in outlooks {
    for cycle in Cycle.split(outlook.days) { write_cycle(edit sheet, outlook.pen, cycle) }
  }

  sheet.take_text()
}

fn write_cycle(edit sheet: csv.Writer, pen: Str, cycle: Cycle) {
  earliest = cycle.earliest_harvest()
  earliest_date = earliest.map(harvest => "{harvest.day.date}") else ""
  on_forecast = earliest.map(harvest => yes_or_no(harvest.is_on_forecast)) else ""
  for day in cycle.days {
    if day.status is :empty { continue }
    sheet.write_row([
      "{day.date}",
      pen,
      day.temperature.map(reading => degrees(reading.celsius)) else "",
      day.temperature.map(reading => "{reading.source.name}") else "",
      "{day.fish}",
      "{day.deaths}",
      day.mean_grams().to_fixed(1),
      day.kilograms.to_fixed(1),
      day.feed_kilograms.map(feed => feed.to_fixed(1)) else "",
      yes_or_no(day.is_beyond_table),
      wording.clearance(day.status),
      earliest_date,
      on_forecast,
      "{day.harvested()}",
    ])
  }
}

fn yes_or_no(is_so: Bool) -> Text {
  if is_so { "yes" } else { "no" }
}
