import ./helpers { day }

fn dosed_on(number: Int, owed: DegreeDays) -> Hold {
  Hold { group: "A", medicine: "Slice", last_dose: day(number), owed }
}

test "the day of the dose doesn't count, and the next one does" {
  expect dosed_on(1, 30).after_day(day(1), 10) == dosed_on(1, 30)
  expect dosed_on(1, 30).after_day(day(2), 10) == dosed_on(1, 20)
}

test "a hold clears at exactly its degree-days" {
  expect dosed_on(1, 10).after_day(day(2), 9.999) == dosed_on(1, 0.001)
  expect dosed_on(1, 10).after_day(day(2), 10) is none
}

test "a day with no temperature counts for nothing, and a frost sets the fish back" {
  expect dosed_on(1, 10).after_day(day(2), none) == dosed_on(1, 10)
  expect dosed_on(1, 10).after_day(day(2), -1.5) == dosed_on(1, 11.5)
}

test "a medicine with no withdrawal clears when the day of the dose ends" {
  expect dosed_on(1, 0).after_day(day(1), none) is none
}

test "a new dose restarts the count" {
  var ledger = Ledger.new()
  ledger.add(dosed_on(1, 30))
  ledger.end_day(day(2), 10)
  ledger.add_dose(dosed_on(3, 30))
  expect ledger.holds == [dosed_on(3, 30)]
}

test "a later, shorter withdrawal doesn't replace a longer one" {
  var ledger = Ledger.new()
  ledger.add(dosed_on(1, 31))
  ledger.add_dose(dosed_on(2, 30))
  ledger.end_day(day(2), 10)
  expect ledger.holds == [dosed_on(1, 21), dosed_on(2, 30)]
}

test "mixing the same fish again adds no holds" {
  var ledger = Ledger.new()
  ledger.add(dosed_on(1, 30))
  ledger.add(Hold { ..dosed_on(1, 20), group: "B" })
  before = ledger
  ledger.add_all(before)
  expect ledger.holds == before.holds
}

test "fish that were dosed today don't hide a frost from those that they join" {
  var ledger = Ledger.new()
  ledger.add(dosed_on(1, 30))
  ledger.add(dosed_on(2, 30))
  ledger.end_day(day(2), -1)
  expect ledger.holds == [dosed_on(1, 31), dosed_on(2, 30)]
}
