import ./helpers { Files, day, steady }

fn days_of(files: Files, pen: PenId) -> List<Day> { project(files.farm())[pen].days }
fn counts(files: Files, pen: PenId) -> List<Int> { days_of(files, pen).map(each => each.fish) }

fn problem_with(files: Files) -> Text {
  _ = project(files.farm()) catch e { return e.message }
  "no problem"
}

test "fish grow and eat only on days with a temperature" {
  days = days_of(
    Files {
      growth: "1000,10,50,25",
      temperatures: steady("P1", 1, 1, 10) + steady("P1", 3, 3, 10),
    },
    0,
  )
  expect days.map(each => each.kilograms) == [1000.0, 1500.0, 1500.0, 2250.0]
  expect days.map(each => each.feed_kilograms) == [250.0, none, 375.0, none]
  expect days.map(each => each.is_beyond_table) == [false, false, true, false]
}

test "each group in a mixed pen grows and eats by its own weight" {
  files = Files {
    stock: "2027-01-01,P1,A,100,1000\n2027-01-01,P1,B,100,4000",
    growth: "1000,10,50,50\n4000,10,25,25",
    temperatures: steady("P1", 1, 1, 10),
  }

  expect days_of(files, 0)[0].feed_kilograms == 150.0
  expect days_of(files, 0)[1].kilograms == 650.0
}

test "expected mortality starts after a pen's last record of deaths" {
  files = Files {
    pens: "P1,10",
    deaths: "2027-01-03,P1,0\n2027-01-01,P1,60\n2027-01-01,P1,40",
    temperatures: steady("P1", 1, 5, 10),
  }

  expect counts(files, 0) == [1000, 900, 900, 900, 810, 729]
}

test "a day's transfers happen in order, and before its deaths" {
  files = Files {
    transfers: "2027-01-02,P1,P2,300\n2027-01-02,P2,P3,100",
    deaths: "2027-01-02,P3,5",
  }

  expect [0, 1, 2].map(pen => counts(files, pen)) == [[1000, 700, 700], [0, 200, 200], [0, 100, 95]]
}

test "a move of all the fish leaves the day's dead behind" {
  files = Files { transfers: "2027-01-02,P1,P2,all", deaths: "2027-01-02,P1,5" }
  expect [0, 1].map(pen => counts(files, pen)) == [[1000, 5, 0], [0, 995, 995]]

  refilled = Files { ..files, transfers: "2027-01-02,P1,P2,all\n2027-01-02,P2,P1,100" }
  expect [0, 1].map(pen => counts(refilled, pen)) == [[1000, 100, 95], [0, 900, 900]]
}

test "fish that aren't there can't move or die" {
  expect problem_with(Files { transfers: "2027-01-02,P1,P2,1001" })
    == "transfers.csv, line 2: can't move 1001 fish, as pen P1 has 1000 by then"
  expect problem_with(Files { transfers: "2026-12-31,P1,P2,all" })
    == "transfers.csv, line 2: pen P1 has no live fish to move by then"
  expect problem_with(Files { deaths: "2027-01-02,P1,600\n2027-01-02,P1,401" })
    == "deaths.csv, line 3: 401 fish can't die, as pen P1 has 400 by then"
}

test "a weight that overflows is refused" {
  files = Files { growth: "1000,10,100,1", temperatures: steady("P1", 1, 1100, 10) }
  expect problem_with(files).starts_with("the fish in pen P1 are too heavy to count by 2029-")
}
