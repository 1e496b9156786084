import time { Date }
import ./farm { Farm }
import ./projection { Day, Outlook, project }
import ./roster { PenId }
import ./sheet { Problem, Sheet }

// Day 1 is 2027-01-01.
pub fn day(number: Int) -> Date {
  Date { year: 2026, month: 12, day: 31 }.plus_days(number) else panic("a test's day is nearby")
}

// The rows of each file, without its header. Unless a test says otherwise, P1 has 1,000 fish of
// 1 kg from day 1, which don't grow or die, and eat 1% of their weight.
pub data Files {
  pens: Text = "P1,0\nP2,0\nP3,0",
  stock: Text = "2027-01-01,P1,A,1000,1000",
  deaths: Text = "",
  transfers: Text = "",
  treatments: Text = "",
  temperatures: Text = "",
  growth: Text = "1000,10,0,1",
  harvests: Text = "",
}

pub fn Files.text(self, sheet: Sheet) -> Text {
  match sheet {
    :pens => "pen,daily_mortality_pct\n{@pens}"
    :stock => "date,pen,group,count,weight_g\n{@stock}"
    :deaths => "date,pen,count\n{@deaths}"
    :transfers => "date,from,to,count\n{@transfers}"
    :treatments => "pen,medicine,first_dose,last_dose,withdrawal_degree_days\n{@treatments}"
    :temperatures => "date,pen,temp_c,source\n{@temperatures}"
    :growth => "weight_g,temp_c,growth_pct,feed_pct\n{@growth}"
    :harvests => "date,pen,count,kind,min_weight_g\n{@harvests}"
  }
}

pub fn Files.farm(self) -> Farm { Farm.read(sheet => @text(sheet), _ => true) }

// Rows of temperatures.csv, with one temperature from the first day to the last.
pub fn steady(pen: Str, first: Int, last: Int, celsius: Int, source: Str = "measured") -> Text {
  day(first).through(day(last)).map(date => "{date},{pen},{celsius},{source}\n").join("")
}

pub fn Files.outlook(self, pen: PenId = 0) -> Outlook { project(@farm()).outlooks[pen] }

pub fn Files.days(self, pen: PenId = 0) -> List<Day> { @outlook(pen).days }

// The number of fish that are harvested on each day.
pub fn Files.harvested(self) -> List<Int> { @days().map(each => each.harvested()) }

pub fn problem_from<T>(attempt: fn() -> T fails Problem) -> Text {
  _ = attempt() catch e { return e.message }
  "no problem"
}

pub fn problem_with(files: Files) -> Text { problem_from(() => project(files.farm())) }
