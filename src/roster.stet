// The farm's pens. Other files may name only these, since a misspelled pen would otherwise take a
// dose or a transfer away from the real one and leave it looking clear.
import csv
import ./pen { Mortality }
import ./sheet { Place, Sheet }

pub type Name = Text where is_name(it), "must be a name, on one line"

fn is_name(text: Str) -> Bool {
  not text.is_blank() and text.char_list().all(char => not char.is_unsafe_to_print())
}

// In temperatures.csv, this stands for every pen.
pub const every_pen = "*"

// A position in the roster.
pub type PenId = Size

pub data Entry { pen: Name, daily_mortality_pct: Mortality }

Entry is csv.Csv

pub type Roster { pub readonly entries: List<Entry>, ids: Map<Text, PenId> }
  claim every id, entry in @entries { @ids.get(entry.pen) == id }
  claim every name, id in @ids { id < @entries.size and @entries[id].pen == name }

pub fn Roster.read(text: Str) -> Roster {
  var entries = List<Entry>(), ids = Map<Text, PenId>()
  for (place, entry) in Sheet.pens.read<Entry>(text) {
    if entry.pen == every_pen { fail place.problem("a pen can't be called {every_pen}") }
    if ids.has(entry.pen) { fail place.problem("pen {entry.pen} is listed twice") }
    ids[entry.pen] = entries.size
    entries.push(entry)
  }

  Roster { entries, ids }
}

pub fn Roster.find(self, name: Str) -> PenId? {
  claim every id: PenId {
    (result == id) == (id < @entries.size and @entries[id].pen == name)
  }

  @ids.get(name)
}

// Looks up a pen that's named by the row at `place`.
pub fn Roster.id(self, name: Str, place: Place) -> PenId {
  @find(name) else fail place.problem("pen {name} isn't in {Sheet.pens.file_name()}")
}

pub fn Roster.name(self, id: PenId) -> Str { @entries[id].pen }
