import ./helpers { Files, day, steady }
import ./projection { project }

fn only_row(outlook: Outlook) -> List<Text> {
  [only] = rows_for(outlook) else panic("this pen has one cycle")
  only
}

test "an untreated pen is held up by nobody" {
  expect only_row(Files {}.outlook()) == ["P1", "2027-01-01", "1,000", "1,000.0", ""]
  expect notes_on(Files { temperatures: steady("*", 1, 3, 10) }.outlook()).is_empty()
}

test "the group that clears last is the one that's named" {
  files = Files {
    stock: "2027-01-01,P1,A,10,1000\n2027-01-01,P2,B,10,1000",
    treatments: "P1,Slice,2027-01-01,2027-01-01,10\nP2,Salmosan,2027-01-01,2027-01-01,30",
    transfers: "2027-01-02,P2,P1,5",
    temperatures: steady("*", 1, 9, 10),
  }

  expect only_row(files.outlook())
    == ["P1", "2027-01-05", "15", "15.0", "B (Salmosan, last dose 2027-01-01)"]
}

test "groups that clear on the same day are all named" {
  files = Files {
    stock: "2027-01-01,P1,A,10,1000\n2027-01-01,P1,B,10,1000",
    treatments: "P1,Slice,2027-01-01,2027-01-02,10",
    temperatures: steady("*", 1, 3, 10),
  }

  expect only_row(files.outlook())[4]
    == "A (Slice, last dose 2027-01-02), B (Slice, last dose 2027-01-02)"
}

test "a group with two medicines is named once, for the longer" {
  files = Files {
    treatments: "P1,Slice,2027-01-01,2027-01-01,10\nP1,Salmosan,2027-01-01,2027-01-01,30",
  }

  expect only_row(files.outlook())[4] == "A (Salmosan, 30 degree-days to go)"
}

test "each cycle that has fish has a row, and one note has the days that don't stay clear" {
  outlook = Files {
    stock: "2027-01-01,P1,A,10,1000\n2027-01-06,P1,B,20,1000\n2027-01-08,P1,C,30,1000",
    treatments: "P1,X,2027-01-02,2027-01-02,10\nP1,Y,2027-01-07,2027-01-07,10",
    temperatures: steady("*", 1, 9, 10),
    harvests: "2027-01-05,P1,all,done,\n2027-01-07,P1,all,done,\n2027-01-09,P1,all,planned,",
  }.outlook()

  expect rows_for(outlook) == [
    ["P1", "2027-01-04", "10", "10.0", "A (X, last dose 2027-01-02)"],
    ["P1", "IN WITHDRAWAL", "", "", "B (Y, 10 degree-days to go)"],
    ["P1", "2027-01-08", "30", "30.0", ""],
  ]

  expect notes_on(outlook) == ["P1 is clear on 2027-01-01, on 2027-01-06, but doesn't stay so."]
}

test "the notes give each stretch of days" {
  files = Files {
    treatments: "P1,Slice,2027-01-03,2027-01-03,10",
    temperatures: steady("*", 2, 4, 10) + steady("*", 7, 7, 11) + steady("*", 16, 16, 10),
  }

  expect notes_on(files.outlook()) == [
    "P1 is clear from 2027-01-01 to 2027-01-02, but doesn't stay so.",
    "P1 has no temperature from 2027-01-05 to 2027-01-06, so an estimate is used for growth and feed, but adds no degree-days.",
    "P1 has no temperature on 2027-01-01, from 2027-01-08 to 2027-01-15, so no degree-days, growth or feed are counted then.",
    "P1 is outside growth.csv from 2027-01-05 to 2027-01-07, so the table's nearest edge is used.",
  ]
}

test "the notes say why degree-days stall on estimated days" {
  files = Files {
    treatments: "P1,X,2027-01-01,2027-01-01,50",
    temperatures: steady("*", 1, 3, 10) + steady("*", 6, 9, 10),
  }

  expect notes_on(files.outlook()) == [
    "P1 has no temperature from 2027-01-04 to 2027-01-05, so an estimate is used for growth and feed, but adds no degree-days.",
  ]
}

test "the notes give the days with no temperature between a dose and the starting count" {
  files = Files {
    treatments: "P1,Slice,2026-12-01,2026-12-03,20",
    temperatures: steady("*", 1, 2, 10),
  }

  expect notes_on(files.outlook()) == [
    "P1 has no temperature from 2026-12-04 to 2026-12-31, between a dose and its starting count, so no degree-days are counted then.",
  ]
}

test "an estimate before the starting count is noted as adding nothing, unless it's a frost" {
  files = Files {
    treatments: "P1,Slice,2026-12-28,2026-12-28,20",
    temperatures: steady("*", -3, -3, -2) + steady("*", 1, 1, 2),
    growth: "1000,2,0,1",
  }

  expect notes_on(files.outlook())[1..] == [
    "P1 has no temperature from 2026-12-30 to 2026-12-31, between a dose and its starting count, so no degree-days are counted then.",
  ]
}

type DayNumber = Int where 1 <= it <= 8
type PenNumber = Int where 0 <= it <= 1

test "a day's missing temperature is noted as adding nothing whenever it changes what's owed" (
  counted: DayNumber,
  last_doses: [DayNumber; 2],
  moved: DayNumber,
  gap: DayNumber,
  gap_pen: PenNumber,
) {
  complete = Files {
    stock: "{day(counted)},P1,A,10,1000",
    treatments: last_doses.map(last => "P1,M{last},{day(last - 1)},{day(last)},30").join("\n"),
    transfers: "{day(max(moved, counted))},P1,P2,5",
    temperatures: steady("P1", 1, 9, 10) + steady("P2", 1, 9, 10),
  }

  missing_row = steady("P{gap_pen + 1}", gap, gap, 10)
  with_gap = Files { ..complete, temperatures: complete.temperatures.replace(missing_row, "") }
  (whole, broken) = (project(complete.farm()).outlooks, project(with_gap.farm()).outlooks)
  if statuses(broken) != statuses(whole) {
    opening = "- P{gap_pen + 1} has no temperature on {day(gap)},"
    report = text(broken)
    expect report.lines().any(line => line.starts_with(opening) and line.contains("no degree-days"))
  }

  expect not text(whole).contains("no temperature")
}

fn statuses(outlooks: [Outlook]) -> List<Text> {
  outlooks.flat_map(outlook => outlook.days.map(each => wording.clearance(each.status)))
}
