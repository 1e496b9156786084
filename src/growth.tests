import ./helpers { Files, problem_with }

const header = "weight_g,temp_c,growth_pct,feed_pct\n"

// The rows are out of order on purpose.
fn square() -> GrowthTable {
  GrowthTable.read(header + "3000,12,1,2\n1000,4,0.5,0.25\n3000,4,0.25,0.5\n1000,12,2,1\n")
}

test "a row's own weight and temperature give its rates" {
  expect square().rates_for(1000.0, 4) == Rates { growth: 0.5, feed: 0.25 }
  expect square().rates_for(3000.0, 12) == Rates { growth: 1.0, feed: 2.0 }
}

test "rates are interpolated by weight and by temperature" {
  expect square().rates_for(1000.0, 6) == Rates { growth: 0.875, feed: 0.4375 }
  expect square().rates_for(1500.0, 12) == Rates { growth: 1.75, feed: 1.25 }
  expect square().rates_for(2000.0, 8) == Rates { growth: 0.9375, feed: 0.9375 }
}

test "beyond the table, the nearest edge is used" {
  expect square().rates_for(9000.0, -1) == Rates { growth: 0.25, feed: 0.5 }
  expect square().covers(each(1000.0, 3000.0), each(4, 12))
  expect not square().covers(each(999.0, 3001.0), 8)
  expect not square().covers(2000.0, each(3.999, 12.001))
}

test "a larger table is interpolated between the nearest rows" {
  rates = GrowthTable.read(
    header
      + "1000,4,1,1\n1000,8,4,1\n1000,16,2,1\n"
      + "2000,4,1,1\n2000,8,8,2\n2000,16,4,4\n"
      + "4000,4,1,1\n4000,8,2,6\n4000,16,0,8\n"
  )
  expect rates.rates_for(3000.0, 12) == Rates { growth: 3.5, feed: 5.0 }
  expect rates.covers(4000.0, 16)
}

test "a table may have a single row" {
  expect GrowthTable.read(header + "1,8,1,2").rates_for(5.0, 3) == Rates { growth: 1.0, feed: 2.0 }
}

test "a table with a gap, a repeat or a bad number is refused" {
  expect problem_with(Files { growth: "" }) == "growth.csv: the table has no rows"
  expect problem_with(Files { growth: "100,4,1,1\n200,8,1,1" })
    == "growth.csv: there's no row for 100 g at 8 C"
  expect problem_with(Files { growth: "100,4,1,1\n100.0,4,2,2" })
    == "growth.csv, line 3: this weight and temperature already have a row"
  expect problem_with(Files { growth: "0,4,1,1" }) == "growth.csv, line 2: weight_g must be above 0"
  expect problem_with(Files { growth: "1,4,1,-1" })
    == "growth.csv, line 2: feed_pct must be 0 to 100"
  expect problem_with(Files { growth: "1,4,{each(-100, 101)},1" })
    == "growth.csv, line 2: growth_pct must be above -100 and at most 100"
  expect problem_with(Files { growth: "1,4,NaN,1" })
    .starts_with("growth.csv, line 2: growth_pct must be")
}
