fn mixed(a: Count, b: Count) -> Stock {
  var stock = Stock.of("A", a, 1000.0)
  stock.mix_in(Stock.of("B", b, 3000.0))
  stock
}

fn Stock.parts(self) -> List<(Text, Int)> { @lots.map(lot => (lot.group, lot.parts)) }

test "a move takes from each group in proportion" {
  var stock = mixed(300, 100)
  moved = stock.split_off(40)
  expect moved.parts() == [("A", 30_000_000), ("B", 10_000_000)]
  expect (moved.kilograms(), stock.kilograms()) == (60.0, 540.0)
}

test "a move of one fish carries some of every group" {
  var stock = mixed(999, 1)
  expect stock.split_off(1).parts() == [("A", 999_000), ("B", 1000)]
}

test "a group that's thinned to nothing is still carried" {
  var stock = mixed(1, 9_999_999)
  expect stock.split_off(1).parts() == [("A", 0), ("B", 1_000_000)]
}

test "an emptied pen has no groups" {
  var stock = mixed(2, 1)
  expect stock.split_off(3).parts() == [("A", 2_000_000), ("B", 1_000_000)]
  expect stock.lots.is_empty()
}

test "fish that rejoin their group keep their biomass" {
  var stock = Stock.of("A", 300, 1000.0)
  stock.mix_in(Stock.of("A", 100, 3000.0))
  expect stock.lots == [Lot { group: "A", parts: 400_000_000, grams: 1500.0 }]
}

test "the largest stock can be split" {
  var stock = mixed(max_fish - 1, 1)
  expect stock.split_off(max_fish - 1).fish == max_fish - 1
  expect stock.fish == 1
}

test "a group that's thinned to nothing can move on, and rejoin its own" {
  var stock = mixed(1, 9_999_999), thin = stock.split_off(2)
  var joined = Stock.of("B", 1, 3000.0)
  joined.mix_in(thin.split_off(1))
  joined.mix_in(thin)
  expect joined.split_off(1).parts() == [("B", 1_000_000), ("A", 0)]
  expect joined.kilograms() == 6.0
}
