// Answers whether one pen may be harvested on one date.
import time { Date }
import ./harvest
import ./projection { Outlook }
import ./wording { blockers, kilograms }

pub data Answer { may_harvest: Bool, text: Text }

pub fn check(outlook: Outlook, date: Date) -> Answer {
  claim result.may_harvest == any at, day in outlook.days {
    harvest.is_latest(outlook.days, at, date) and day.status is :clear
  }

  subject = "Pen {outlook.pen} on {date}"
  no_fish = Answer { may_harvest: false, text: "{subject}: no fish on record.\n" }
  day = harvest.day_for(outlook.days, date) else return no_fish
  match day.status {
    :empty => no_fish
    :blocked(holds) => Answer {
      may_harvest: false,
      text: "{subject}: BLOCKED by {blockers(holds)}.\n{when_it_clears(outlook)}\n",
    }
    :clear => {
      size = "{day.fish.with_commas()} fish, {kilograms(day.kilograms)} kg"
      as_of = if day.date == date { "" } else { " as of {day.date}, where the projection ends" }
      Answer { may_harvest: true, text: "{subject}: {wording.status(day)}, with {size}{as_of}.\n" }
    }
  }
}

fn when_it_clears(outlook: Outlook) -> Text {
  first = harvest.earliest(outlook.days) else return "The records give it no harvest date yet."
  "Its earliest harvest is {wording.harvest_date(outlook.days[first..])}."
}
