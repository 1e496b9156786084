import ./helpers { Files, problem_with }

const header = "pen,daily_mortality_pct\n"

test "a pen is found only by its exact name" {
  roster = Roster.read(header + "P1,0.02\nBjørnøy,0")
  expect roster.find("Bjørnøy") == 1
  expect roster.find("p1") is none
}

test "a bad list of pens is refused" {
  expect problem_with(Files { pens: "P1,0\nP1,0" }) == "pens.csv, line 3: pen P1 is listed twice"
  expect problem_with(Files { pens: "*,0" }) == "pens.csv, line 2: a pen can't be called *"
  expect problem_with(Files { pens: ",0" }) == "pens.csv, line 2: pen must be a name, on one line"
  expect problem_with(Files { pens: "\"P\n1\",0" })
    == "pens.csv, line 2: a quote isn't closed on this line, and a cell can't hold a line break"
  expect problem_with(Files { pens: "P1,-1" })
    == "pens.csv, line 2: daily_mortality_pct must be 0 to 100"
}
