// The courses of medication in treatments.csv.
import csv
import time { Date }
import ./roster { Name, Roster }
import ./sheet { Place, Sheet }
import ./withdrawal { DegreeDays }

// A dose on every day from the first to the last.
pub data Course {
  place: Place,
  medicine: Text,
  first_dose: Date,
  last_dose: Date,
  withdrawal: DegreeDays,
} where first_dose <= last_dose

pub fn Course.has_dose_on(self, date: Date) -> Bool { @first_dose <= date <= @last_dose }

type Withdrawal = DegreeDays where 0 <= it <= 1_000_000

data TreatmentRow {
  pen: Name,
  medicine: Name,
  first_dose: Date,
  last_dose: Date,
  withdrawal_degree_days: Withdrawal,
}

TreatmentRow is csv.Csv

spec fn TreatmentRow.is_among(self, courses: [List<Course>], roster: Roster) -> Bool {
  roster.find(@pen) is some(id) and id < courses.size and any course in courses[id] {
    course.medicine == @medicine
      and course.first_dose == @first_dose
      and course.last_dose == @last_dose
      and course.withdrawal == @withdrawal_degree_days
  }
}

pub fn Course.read_by_pen(text: Str, roster: Roster) -> List<List<Course>> {
  // No row is skipped, changed or given to another pen.
  claim if succeeds {
    Sheet.treatments.read<TreatmentRow>(text) returns rows
      and every (_, row) in rows { row.is_among(result, roster) }
  }

  var courses = List.filled(roster.entries.size, List<Course>())
  placed_rows = Sheet.treatments.read<TreatmentRow>(text)
  for at, (place, row) in placed_rows {
    invariant every (_, done) in placed_rows[..at] { done.is_among(courses, roster) }

    if row.last_dose < row.first_dose { fail place.problem("last_dose is before first_dose") }
    courses[roster.id(row.pen, place)].push(Course {
      place,
      medicine: row.medicine,
      first_dose: row.first_dose,
      last_dose: row.last_dose,
      withdrawal: row.withdrawal_degree_days,
    })
  }

  courses
}
