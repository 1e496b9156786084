import ./helpers { Files, day, problem_with, steady }
import ./wording

fn counts(files: Files, pen: PenId) -> List<Int> { files.days(pen).map(each => each.fish) }

// Each day's status, with what each group owes as the day starts.
fn statuses(files: Files, pen: PenId) -> Text {
  words = files.days(pen).map(each => match each.status {
    :empty => "-"
    :clear | :clear_on_forecast => "clear"
    :blocked(holds) => holds.map(hold => "{hold.group}{F64(hold.owed)}").join("+")
  })

  words.join(" ")
}

// Each day's status from day 6 on.
fn later_statuses(files: Files, pen: PenId) -> List<Text> {
  files.days(pen)[5..].map(each => wording.clearance(each.status))
}

// A is clear from day 4, but only on a forecast. By measurements it owes 10 degree-days until it
// has had day 8. B follows it into the pen on day 6.
fn cleared_on_forecast() -> Files {
  Files {
    stock: "2027-01-01,P1,A,1000,1000\n2027-01-06,P1,B,500,1000",
    treatments: "P1,X,2027-01-01,2027-01-01,20",
    temperatures: steady("*", 2, 2, 10) + steady("*", 3, 7, 10, "forecast") + steady("*", 8, 8, 10),
    harvests: "2027-01-04,P1,all,planned,",
  }
}

const on_forecast: Text = "clear on forecast"

test "fish grow and eat only on days with a temperature or an estimate" {
  days = Files {
    growth: "1000,10,50,25",
    temperatures: steady("P1", 2, 2, 10) + steady("P1", 4, 4, 10),
  }.days()

  expect days.map(each => each.kilograms) == [1000.0, 1000.0, 1500.0, 2250.0, 3375.0]
  expect days.map(each => each.feed_kilograms) == [none, 250.0, 375.0, 562.5, none]
  expect days.map(each => each.is_beyond_table) == [false, false, true, true, false]
}

test "each group in a mixed pen grows and eats by its own weight" {
  files = Files {
    stock: "2027-01-01,P1,A,100,1000\n2027-01-01,P1,B,100,4000",
    growth: "1000,10,50,50\n4000,10,25,25",
    temperatures: steady("P1", 1, 1, 10),
  }

  expect files.days()[0].feed_kilograms == 150.0
  expect files.days()[1].kilograms == 650.0
}

test "expected mortality starts after a pen's last record of deaths" {
  files = Files {
    pens: "P1,10",
    deaths: "2027-01-03,P1,0\n2027-01-01,P1,60\n2027-01-01,P1,40",
    temperatures: steady("P1", 1, 5, 10),
  }

  expect counts(files, 0) == [1000, 900, 900, 900, 810, 729]
}

test "a day's transfers happen in order, and before its deaths" {
  files = Files {
    transfers: "2027-01-02,P1,P2,300\n2027-01-02,P2,P3,100",
    deaths: "2027-01-02,P3,5",
  }

  expect [0, 1, 2].map(pen => counts(files, pen)) == [[1000, 700, 700], [0, 200, 200], [0, 100, 95]]
}

test "a move of all the fish leaves the day's dead behind" {
  files = Files { transfers: "2027-01-02,P1,P2,all", deaths: "2027-01-02,P1,5" }
  expect [0, 1].map(pen => counts(files, pen)) == [[1000, 5, 0], [0, 995, 995]]

  refilled = Files { ..files, transfers: "2027-01-02,P1,P2,all\n2027-01-02,P2,P1,100" }
  expect [0, 1].map(pen => counts(refilled, pen)) == [[1000, 100, 95], [0, 900, 900]]
}

test "fish that aren't there can't move or die" {
  expect problem_with(Files { transfers: "2027-01-02,P1,P2,1001" })
    == "transfers.csv, line 2: can't move 1001 fish, as pen P1 has 1000 by then"
  expect problem_with(Files { transfers: "2026-12-31,P1,P2,all" })
    == "transfers.csv, line 2: pen P1 has no live fish to move by then"
  expect problem_with(Files { deaths: "2027-01-02,P1,600\n2027-01-02,P1,401" })
    == "deaths.csv, line 3: 401 fish can't die, as pen P1 has 400 by then"
}

test "a weight that overflows is refused" {
  files = Files { growth: "1000,10,100,1", temperatures: steady("P1", 1, 1100, 10) }
  expect problem_with(files).starts_with("the fish in pen P1 are too heavy to count by 2029-")
}

test "a pen is blocked from its first dose until the day after it reaches its degree-days" {
  files = Files {
    treatments: "P1,Slice,2027-01-02,2027-01-03,20",
    temperatures: steady("*", 1, 5, 10),
  }

  expect statuses(files, 0) == "clear A20 A20 A20 A10 clear"
}

test "a repeated dose restarts the count, so a frost on its day doesn't count either" {
  once = Files {
    treatments: "P1,Slice,2027-01-01,2027-01-01,10",
    temperatures: steady("*", 2, 2, -1) + steady("*", 3, 3, 10),
  }

  expect statuses(once, 0) == "A10 A10 A11 A1"
  expect statuses(Files { ..once, treatments: "P1,Slice,2027-01-01,2027-01-02,10" }, 0)
    == "A10 A10 A10 clear"
}

test "frosts count during a repeated course while more is owed for the earlier one" {
  files = Files {
    treatments: "P1,X,2027-01-01,2027-01-01,10\nP1,X,2027-01-03,2027-01-09,10",
    temperatures: steady("*", 1, 9, -1),
  }

  expect statuses(files, 0)
    == "A10 A10 A11+A10 A12+A10 A13+A10 A14+A10 A15+A10 A16+A10 A17+A10 A18+A10"
}

test "a gap in the temperatures delays clearance by its length" {
  files = Files {
    treatments: "P1,Slice,2027-01-01,2027-01-01,20",
    temperatures: steady("P1", 2, 2, 10) + steady("P1", 5, 5, 10) + steady("P2", 1, 5, 10),
  }

  expect statuses(files, 0) == "A20 A20 A10 A10 A10 clear"
}

test "an estimate never counts toward clearance, even before the starting count" {
  files = Files {
    stock: "{day(each(1, 5))},P1,A,10,1000",
    treatments: "P1,Slice,2027-01-01,2027-01-01,25",
    temperatures: steady("*", 2, 2, 10) + steady("*", 5, 5, 10),
  }

  expect files.days()[2].temperature == Reading { celsius: 10, source: :estimate }
  expect statuses(files, 0).ends_with(" A15 A5")
}

test "an estimated frost subtracts, but not from the measured days" {
  files = Files {
    treatments: "P1,Slice,2027-01-01,2027-01-01,10",
    temperatures: steady("*", 1, 1, -4) + steady("*", 5, 5, 4) + steady("*", 6, 6, 6),
  }

  expect statuses(files, 0) == "A10 A10 A12 A12 A12 A8 A2"
  warmed = Files { ..files, temperatures: files.temperatures + steady("*", 7, 7, 2, "forecast") }
  expect wording.clearance(warmed.days()[7].status) == "clear"
}

test "one fish from a mixed pen blocks its new pen, at that pen's temperature" {
  files = Files {
    stock: "2027-01-01,P1,A,1,1000\n2027-01-01,P2,B,9999999,1000\n2027-01-01,P3,C,10,1000",
    treatments: "P1,Slice,2027-01-01,2027-01-01,20",
    transfers: "2027-01-02,P1,P2,all\n2027-01-03,P2,P3,1",
    temperatures: steady("P2", 1, 4, 10) + steady("P3", 1, 4, 5),
  }

  expect statuses(files, 0) == "A20 - - - -"
  expect statuses(files, 1) == "clear A20 A10 clear clear"
  expect statuses(files, 2) == "clear clear A10 A5 clear"
}

test "a pen waits for the slowest of its groups" {
  files = Files {
    stock: "2027-01-01,P1,A,10,1000\n2027-01-01,P2,B,10,1000",
    treatments: "P1,Slice,2027-01-01,2027-01-01,10\nP2,Salmosan,2027-01-01,2027-01-01,30",
    transfers: "2027-01-02,P2,P1,5",
    temperatures: steady("*", 1, 4, 10),
  }

  expect statuses(files, 0) == "A10 B30+A10 B20 B10 clear"
}

test "a dose reaches fish that leave, arrive or pass through that day" {
  files = Files {
    stock: "2027-01-01,P1,A,10,1000\n2027-01-01,P2,B,10,1000",
    treatments: "P2,Slice,2027-01-02,2027-01-02,10",
    transfers: "2027-01-02,P1,P2,5\n2027-01-02,P2,P3,all",
  }

  expect statuses(files, 0) == "clear clear clear"
  expect statuses(files, 2) == "- B10+A10 B10+A10"
}

test "fish that leave during a course start counting the next day" {
  files = Files {
    treatments: "P1,Slice,2027-01-01,2027-01-04,10",
    transfers: "2027-01-02,P1,P2,5",
    temperatures: steady("*", 1, 5, 10),
  }

  expect statuses(files, 0) == "A10 A10 A10 A10 A10 clear"
  expect statuses(files, 1) == "- A10 A10 clear clear clear"
}

test "a pen that's emptied and refilled is blocked only on the day of the change" {
  files = Files {
    stock: "2027-01-01,P1,A,10,1000\n2027-01-01,P2,B,10,1000",
    treatments: "P1,Slice,2027-01-01,2027-01-01,10",
    transfers: "2027-01-02,P1,P3,all\n2027-01-02,P2,P1,all",
  }

  expect statuses(files, 0) == "A10 A10 clear"
}

test "a dose that reaches no fish is refused" {
  expect problem_with(Files { treatments: "P2,Slice,2027-01-01,2027-01-01,10" })
    == "treatments.csv, line 2: pen P2 has no fish to dose on 2027-01-01"

  moved = Files {
    treatments: "P1,Slice,2027-01-01,2027-01-05,10",
    transfers: "2027-01-02,P1,P2,all",
  }

  expect problem_with(moved) == "treatments.csv, line 2: pen P1 has no fish to dose on 2027-01-03"
}

test "a dose from before the starting count still has to be waited out" {
  files = Files { treatments: "P1,Slice,2026-12-20,2026-12-29,40" }
  expect statuses(files, 0).ends_with("- A40 A40")
  expect statuses(Files { ..files, temperatures: steady("P1", -20, 2, 10) }, 0)
    .ends_with("- A20 A10 clear")
}

test "every course from before the starting count is waited out, and not just the latest" {
  long = "P1,Slice,2026-12-27,2026-12-28,60\n"
  short = "P1,Salmosan,2026-12-30,2026-12-30,10\n"
  files = Files {
    treatments: each(long + short, short + long),
    temperatures: steady("P1", -9, 3, 10),
  }

  expect statuses(files, 0) == "- - - - - A30 A20 A10 clear"
}

test "the days before a starting count are counted at that pen's own temperatures" {
  files = Files {
    stock: "2027-01-01,P1,A,10,1000\n2027-01-01,P2,B,10,1000",
    treatments: "P2,Slice,2026-12-28,2026-12-28,12",
    temperatures: steady("P1", -3, 2, 20) + steady("P2", -3, -2, 3) + steady("P2", 0, 2, 4),
  }

  expect statuses(files, 1) == "- - - - B5 B1 clear"
}

test "fish that are stocked later don't inherit a pen's earlier doses" {
  files = Files {
    stock: "2027-01-01,P1,A,10,1000\n2027-01-02,P1,B,10,1000",
    treatments: "P1,Slice,2026-12-31,2026-12-31,40",
  }

  expect statuses(files, 0) == "- A40 A40 A40"
}

test "a pen whose first fish come by transfer can't have been dosed before that" {
  files = Files {
    stock: "2027-01-01,P1,A,10,1000\n2027-01-05,P2,B,10,1000",
    transfers: "2027-01-03,P1,P2,5",
    treatments: "P2,Slice,2027-01-02,2027-01-02,40",
  }

  expect problem_with(files) == "treatments.csv, line 2: pen P2 has no fish to dose on 2027-01-02"
}

test "a clear day rests on a forecast until measurements alone would clear it, in any pen" {
  files = Files {
    treatments: "P1,Slice,2027-01-01,2027-01-01,20",
    transfers: "2027-01-04,P1,P2,5",
    temperatures: steady("*", 2, 2, 10, "forecast") + steady("*", 3, 4, 10),
  }

  expect statuses(files, 1) == "- - - clear clear"
  expect files.days(each(0, 1)).map(each => each.status is :clear_on_forecast)
    == [false, false, false, true, false]
}

test "a pen's own forecast adds nothing to its measured days, even if the farm was measured" {
  files = Files {
    treatments: "P1,X,2027-01-01,2027-01-01,25",
    temperatures: steady("*", 1, 4, 10) + steady("P1", 2, 2, 6, "forecast") + steady("*", 5, 5, 5),
  }

  expect statuses(files, 0) == "A25 A25 A19 A9 clear clear"
  expect files.days().map(each => each.status is :clear_on_forecast)
    == [false, false, false, false, true, false]
}

test "a forecast frost takes nothing from a pen's measured days, even if the farm had one" {
  files = Files {
    treatments: "P1,X,2027-01-01,2027-01-01,10",
    temperatures: steady("*", 2, 2, -1)
      + steady("P1", 2, 2, -2, "forecast")
      + steady("P1", 3, 3, 5, "forecast")
      + steady("*", 4, 4, 10),
  }

  expect statuses(files, 0) == "A10 A10 A12 A7 clear"
  expect files.days()[4].status is :clear
}

test "a row shows the pen before its harvest, but only the fish that remain eat and die" {
  files = Files {
    pens: "P1,10",
    stock: "2027-01-01,P1,A,600,5000\n2027-01-01,P1,B,400,2500",
    harvests: "2027-01-01,P1,500,done,",
    temperatures: steady("P1", 1, 1, 10),
  }

  days = files.days()
  expect days.map(each => (each.fish, each.harvested(), each.deaths))
    == [(1000, 500, 50), (450, 0, 45)]
  expect days.map(each => each.kilograms) == [4000.0, 1800.0]
  expect days[0].feed_kilograms == 20.0
  expect days[0].harvests[0].kilograms == 2000.0
}

test "done harvests follow the transfers, in the file's order, and leave the day's dead" {
  files = Files {
    transfers: "2027-01-02,P1,P2,300",
    harvests: "2027-01-02,P2,100,done,\n2027-01-02,P1,5,done,\n2027-01-02,P2,all,done,",
    deaths: "2027-01-02,P2,3\n2027-01-02,P2,4",
  }

  expect files.days(1)[1].harvests.map(taken => taken.fish) == [100, 193]
  expect [0, 1].map(pen => counts(files, pen)) == [[1000, 700, 695], [0, 300, 0]]
}

test "a done harvest of fish that aren't there is refused" {
  dying = Files { deaths: "2027-01-02,P1,10" }
  expect Files { ..dying, harvests: "2027-01-02,P1,990,done," }.harvested() == [0, 990, 0]
  expect problem_with(Files { ..dying, harvests: "2027-01-02,P1,991,done," })
    == "harvests.csv, line 2: can't harvest 991 fish, as pen P1 has 990 alive by then"

  rest = "2027-01-02,P1,all,done,\n2027-01-02,P1,{each("1", "all")},done,"
  expect problem_with(Files { ..dying, harvests: rest })
    == "harvests.csv, line 3: pen P1 has no live fish to harvest by then"
  expect problem_with(Files { harvests: "2026-12-31,P1,all,done," })
    == "harvests.csv, line 2: pen P1 has no live fish to harvest by then"
}

test "a done harvest happens in a blocked pen, and ends its withdrawals only by emptying it" {
  files = Files {
    stock: "2027-01-01,P1,A,10,1000\n2027-01-03,P1,B,10,1000",
    treatments: "P1,Slice,2027-01-01,2027-01-01,10",
    deaths: "2027-01-02,P1,{each(0, 1)}",
  }

  expect statuses(Files { ..files, harvests: "2027-01-02,P1,8,done," }, 0) == "A10 A10 A10 A10"
  expect statuses(Files { ..files, harvests: "2027-01-02,P1,all,done," }, 0)
    == "A10 A10 clear clear"
}

test "what a planned harvest's fish still owed stays in the pen, and counts its measured days" {
  files = cleared_on_forecast()
  part = Files { ..files, harvests: "2027-01-04,P1,400,planned," }
  emptied = each(
    files,
    Files { ..files, deaths: "2027-01-04,P1,10" },
    Files { ..files, harvests: "2027-01-04,P1,all,planned,\n2027-01-04,P1,400,done," },
    Files { ..part, deaths: "2027-01-05,P1,600" },
    Files { ..part, transfers: "2027-01-05,P1,P2,600" },
  )
  expect counts(emptied, 0)[5] == 500
  expect later_statuses(emptied, 0) == [on_forecast, on_forecast, on_forecast, "clear"]
}

test "an empty pen's measured days count toward what its planned fish owed" {
  temperatures = steady("*", 2, 2, 10) + steady("*", 3, 4, 10, "forecast") + steady("*", 5, 5, 10)
  expect later_statuses(Files { ..cleared_on_forecast(), temperatures }, 0) == ["clear", "clear"]
}

test "a done harvest that empties a pen ends what its planned fish owed too" {
  files = Files {
    ..cleared_on_forecast(),
    harvests: each("", "2027-01-04,P1,400,planned,\n") + "2027-01-05,P1,all,done,",
    deaths: "2027-01-05,P1,{each(0, 10)}",
  }

  expect later_statuses(files, 0) == ["clear", "clear", "clear", "clear"]
}

test "fish that follow planned ones carry what those owed, until they're moved on" {
  files = Files {
    ..cleared_on_forecast(),
    stock: cleared_on_forecast().stock + "\n2027-01-08,P2,C,10,1000",
    transfers: "2027-01-06,P1,P2,5\n2027-01-07,P2,P3,all",
  }

  expect later_statuses(files, 1) == [on_forecast, "empty", "clear", "clear"]
  expect later_statuses(files, 2) == ["empty", on_forecast, on_forecast, "clear"]
}
