// The records that add, move or remove fish, from stock.csv, transfers.csv, deaths.csv and
// harvests.csv.
import csv
import time { Date }
import ./growth { Grams }
import ./roster { Name, PenId, Roster }
import ./sheet { Place, Sheet }
import ./stock { Count, max_fish }

pub type Amount = all | exactly(Count)
pub type Kind = done | planned

pub data Stocking { place: Place, pen: PenId, group: Text, count: Count, grams: Grams }
pub data Transfer { place: Place, from: PenId, to: PenId, amount: Amount } where from != to
pub data Deaths { place: Place, pen: PenId, count: Count }

// If it's planned, `date` is the first day on which it may happen.
pub data Harvest {
  place: Place,
  date: Date,
  pen: PenId,
  amount: Amount,
  kind: Kind,
  min_grams: Grams?,
}

// One date's records, in the order of their files.
pub data Events {
  stockings: List<Stocking> = [],
  transfers: List<Transfer> = [],
  harvests: List<Harvest> = [],
  deaths: List<Deaths> = [],
}

pub fn Events.dead_in(self, pen: PenId) -> i128 {
  @deaths.sum(row => if row.pen == pen { i128(row.count) } else { 0 })
}

pub fn Events.first_place(self) -> Place? {
  @stockings.first()?.place
    else @transfers.first()?.place
    else @deaths.first()?.place
    else @harvests.first()?.place
}

pub spec fn Events.stocks(self, pen: PenId) -> Bool {
  any stocking in @stockings { stocking.pen == pen }
}

pub spec fn Events.fills(self, pen: PenId) -> Bool {
  @stocks(pen) or any move in @transfers { move.to == pen }
}

pub spec fn Events.has_deaths(self, pen: PenId) -> Bool {
  any row in @deaths { row.pen == pen }
}

type SomeFish = Int where 1 <= it <= max_fish

data StockRow { date: Date, pen: Name, group: Name, count: SomeFish, weight_g: Grams }
data DeathRow { date: Date, pen: Name, count: Count }
data TransferRow { date: Date, from: Name, to: Name, count: Text }
data HarvestRow { date: Date, pen: Name, count: Text, kind: Kind, min_weight_g: Grams? }

StockRow is csv.Csv
DeathRow is csv.Csv
TransferRow is csv.Csv
HarvestRow is csv.Csv

// `text_of` and `exists` are as for `Farm.read`.
pub fn Events.read_by_date<E>(
  text_of: fn(Sheet) -> Text fails E,
  exists: fn(Sheet) -> Bool fails E,
  roster: Roster,
) -> Map<Date, Events> {
  var events = Map<Date, Events>()
  read_stock(text_of(:stock), roster, edit events)
  read_transfers(text_of(:transfers), roster, edit events)
  read_deaths(text_of(:deaths), roster, edit events)
  if exists(:harvests) { read_harvests(text_of(:harvests), roster, edit events) }
  events
}

fn read_stock(text: Str, roster: Roster, edit events: Map<Date, Events>) {
  // Only stocking adds fish, so with this total in range no pen can ever hold too many.
  var total: Count = 0
  for (place, row) in Sheet.stock.read<StockRow>(text) {
    total = Count.of(total + row.count)
      else fail place.problem("that makes more than {max_fish.with_commas()} fish")
    pen = roster.id(row.pen, place)
    stocking = Stocking { place, pen, group: row.group, count: row.count, grams: row.weight_g }
    events.get_or_insert(row.date, Events {}).stockings.push(stocking)
  }

  if total == 0 { fail Sheet.stock.problem("there are no fish to project") }
}

fn read_transfers(text: Str, roster: Roster, edit events: Map<Date, Events>) {
  for (place, row) in Sheet.transfers.read<TransferRow>(text) {
    from = roster.id(row.from, place)
    to = roster.id(row.to, place)
    if from == to {
      fail place.problem("fish can't be moved to the pen that they're in")
    }

    amount = read_amount(row.count, place)
    events.get_or_insert(row.date, Events {}).transfers.push(Transfer { place, from, to, amount })
  }
}

fn read_deaths(text: Str, roster: Roster, edit events: Map<Date, Events>) {
  for (place, row) in Sheet.deaths.read<DeathRow>(text) {
    deaths = Deaths { place, pen: roster.id(row.pen, place), count: row.count }
    events.get_or_insert(row.date, Events {}).deaths.push(deaths)
  }
}

fn read_harvests(text: Str, roster: Roster, edit events: Map<Date, Events>) {
  for (place, row) in Sheet.harvests.read<HarvestRow>(text) {
    if row.kind is :done and row.min_weight_g is not none {
      fail place.problem("min_weight_g is only for a planned harvest")
    }

    harvest = Harvest {
      place,
      date: row.date,
      pen: roster.id(row.pen, place),
      amount: read_amount(row.count, place),
      kind: row.kind,
      min_grams: row.min_weight_g,
    }

    events.get_or_insert(row.date, Events {}).harvests.push(harvest)
  }
}

fn read_amount(text: Str, place: Place) -> Amount {
  parse_amount(text) else fail place.problem("count must be a number of fish, or all")
}

fn parse_amount(text: Str) -> Amount? {
  if text.equals_no_case_ascii("all") { return :all }
  :exactly(try SomeFish.of(try text.to_int()))
}
