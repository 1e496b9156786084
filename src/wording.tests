import ./helpers { Files }

test "a daily row names three groups, and counts the rest" {
  stock = ["A", "B", "C", "D", "E"].map(group => "2027-01-01,P1,{group},1,1").join("\n")
  day = Files { stock, treatments: "P1,M,2027-01-01,2027-01-01,5" }.days()[0]
  expect clearance(day.status)
    .ends_with("B (M, 5 degree-days to go), C (M, 5 degree-days to go) and 2 more")
  expect day.status is :blocked(holds) and blockers(holds).ends_with("E (M, 5 degree-days to go)")
}

test "a daily row starts counting at the fourth group" {
  (count, ending) = each((3, ""), (4, " and 1 more"))
  stock = ["A", "B", "C", "D"][..count].map(group => "2027-01-01,P1,{group},1,1").join("\n")
  day = Files { stock, treatments: "P1,M,2027-01-01,2027-01-01,5" }.days()[0]
  expect clearance(day.status).ends_with("C (M, 5 degree-days to go){ending}")
}
