import ./helpers { Files, day, problem_with }

test "stock that can't be right is refused" {
  expect problem_with(Files { stock: "" }) == "stock.csv: there are no fish to project"
  expect problem_with(Files { stock: "2027-01-01,P1,A,1,1\n2027-01-01,P2,B,0,1" })
    .starts_with("stock.csv, line 3: count must be")
  expect problem_with(Files { stock: "2027-01-01,P1,A,{max_fish},1\n2027-01-01,P2,B,1,1" })
    == "stock.csv, line 3: that makes more than 1,000,000,000,000 fish"
}

test "one day's transfers keep their order" {
  farm = Files { transfers: "2027-01-05,P1,P2,10\n2027-01-02,P1,P3,1\n2027-01-05,P2,P3,ALL" }.farm()
  expect farm.events[day(5)].transfers.map(move => move.amount) == [:exactly(10), :all]
}

test "a transfer that can't be right is refused" {
  expect problem_with(Files { transfers: "2027-01-01,P1,P1,5" })
    == "transfers.csv, line 2: fish can't be moved to the pen that they're in"
  expect problem_with(Files { transfers: "2027-01-01,P1,P2,{each("0", "-5", "1.5", "")}" })
    == "transfers.csv, line 2: count must be a number of fish, or all"
}

test "one day's harvests keep their order" {
  farm = Files { harvests: "2027-01-05,P2,ALL,planned,4500.5\n2027-01-05,P1,10,done," }.farm()
  expect farm.events[day(5)].harvests.map(row => (row.pen, row.amount, row.kind, row.min_grams))
    == [(1, :all, :planned, 4500.5), (0, :exactly(10), :done, none)]
}

test "a harvest that can't be right is refused" {
  (cells, message) = each(
    ("{each("0", "-5", "1.5", "")},planned,", "count must be a number of fish, or all"),
    ("5,{each("booked", "")},", "kind "),
    ("5,planned,{each("0", "-1", "heavy", "inf", "NaN")}", "min_weight_g "),
    ("5,done,4000", "min_weight_g is only for a planned harvest"),
  )
  expect problem_with(Files { harvests: "2027-01-01,P1,{cells}" })
    .starts_with("harvests.csv, line 2: {message}")
}
