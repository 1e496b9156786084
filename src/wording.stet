// The words and figures that the reports share.
import ./cycle { EarliestHarvest }
import ./status { Status }
import ./withdrawal { DegreeDays, Hold }

pub fn degrees(value: DegreeDays) -> Text { value.text().without_trailing_zeros() }

// Most counts of deaths and harvests are small, and adding commas is slow.
pub fn fish(count: Int) -> Text {
  if count < 1000 { "{count}" } else { count.with_commas() }
}

pub fn kilograms(value: F64) -> Text { value.to_fixed(1).with_commas() }

// Returns each group's longest hold. `holds` has the longest first, and so does the result.
pub fn longest_by_group(holds: [Hold]) -> List<Hold> {
  // No group is left out or named twice, and each is named for its first hold.
  claim every hold in holds {
    any named in result { named.group == hold.group }
  }

  claim every named in result {
    holds.first_where(hold => hold.group == named.group) == named
  }

  claim every later in 0..result.size {
    every at in 0..later { result[at].group != result[later].group }
  }

  var groups = Set<Text>(), longest = List<Hold>()
  for hold in holds {
    invariant every group: Text {
      groups.has(group) == any named in longest { named.group == group }
    }

    if groups.add(hold.group) { longest.push(hold) }
  }

  longest
}

pub fn blockers(holds: [Hold]) -> Text {
  longest_by_group(holds).map(hold => blocker(hold)).join(", ")
}

fn blocker(hold: Hold) -> Text {
  "{hold.group} ({hold.medicine}, {degrees(hold.owed)} degree-days to go)"
}

// A daily row has room for a few groups. `check` names them all.
const groups_per_row = 3

fn first_blockers(holds: [Hold]) -> Text {
  longest = longest_by_group(holds)
  named = longest.first_items(groups_per_row).map(hold => blocker(hold)).join(", ")
  if longest.size > groups_per_row {
    "{named} and {longest.size - groups_per_row} more"
  } else {
    named
  }
}

pub fn clearance(status: Status) -> Text {
  match status {
    :empty => "empty"
    :blocked(holds) => "BLOCKED by {first_blockers(holds)}"
    :clear_on_forecast => "clear on forecast"
    :clear => "clear"
  }
}

// This is said of fish that were harvested from a blocked pen.
pub const in_withdrawal = "IN WITHDRAWAL"

pub fn harvest_date(earliest: EarliestHarvest) -> Text {
  basis = if earliest.is_on_forecast { " (forecast)" } else { "" }
  "{earliest.day.date}{basis}"
}
