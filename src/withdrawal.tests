import ./helpers { day }

fn dosed_today(owed: DegreeDays) -> Hold {
  Hold { group: "A", medicine: "Slice", last_dose: day(1), owed }
}

fn waiting(owed: DegreeDays) -> Hold { Hold { ..dosed_today(owed), is_dosed_today: false } }

test "the day of the dose doesn't count, and the next one does" {
  expect dosed_today(30).after_day(10) == waiting(30)
  expect waiting(30).after_day(10) == waiting(20)
}

test "a hold clears at exactly its degree-days" {
  expect waiting(10).after_day(9.999) == waiting(0.001)
  expect waiting(10).after_day(10) is none
}

test "a day with no temperature counts for nothing, and a frost sets the fish back" {
  expect waiting(10).after_day(none) == waiting(10)
  expect waiting(10).after_day(-1.5) == waiting(11.5)
}

test "a medicine with no withdrawal clears when the day of the dose ends" {
  expect dosed_today(0).after_day(none) is none
}

test "a new dose restarts the count" {
  var ledger = Ledger.new()
  ledger.add(waiting(30))
  ledger.end_day(10)
  ledger.add_dose(dosed_today(30))
  expect ledger.holds == [dosed_today(30)]
}

test "a later, shorter withdrawal doesn't replace a longer one" {
  var ledger = Ledger.new()
  ledger.add(waiting(31))
  ledger.add_dose(dosed_today(30))
  ledger.end_day(10)
  expect ledger.holds == [waiting(21), waiting(30)]
}

test "mixing the same fish again adds no holds" {
  var ledger = Ledger.new()
  ledger.add(waiting(30))
  ledger.add(Hold { ..waiting(20), group: "B" })
  before = ledger
  ledger.add_all(before)
  expect ledger.holds == before.holds
}

test "fish that were dosed today don't hide a frost from those that they join" {
  var ledger = Ledger.new()
  ledger.add(waiting(30))
  ledger.add(dosed_today(30))
  ledger.end_day(-1)
  expect ledger.holds == [waiting(31), waiting(30)]
}

test "holds from different past dates don't pile up" {
  var ledger = Ledger.new()
  for number in 1..=9 {
    ledger.add(Hold { ..waiting(DegreeDays(number)), last_dose: day(number) })
  }

  expect ledger.holds == [Hold { ..waiting(9), last_dose: day(9) }]
}
