import ./helpers { Files, problem_with }

test "a treatment that can't be right is refused" {
  expect problem_with(Files { treatments: "P1,Slice,2027-01-02,2027-01-01,100" })
    == "treatments.csv, line 2: last_dose is before first_dose"
  expect problem_with(Files {
    treatments: "P1,Slice,2027-01-01,2027-01-01,{each("", "-1", "1000001")}",
  }).starts_with("treatments.csv, line 2: withdrawal_degree_days ")
}
