test "when two birds strike at one fish, only the first gets it" {
  var stock = Stock(4, 2)
  expect stock.seize(2, 1)
  expect not stock.seize(2, 0) and not stock.seize(2, 1)
  expect stock.beaks == [0, 1]

  stock.swallow(1)
  expect not stock.seize(2, 0)
}

test "a beak holds three fish, until they are swallowed" {
  var stock = Stock(5, 2)
  expect stock.seize(0, 0) and stock.seize(1, 0) and stock.seize(2, 0) and stock.seize(3, 1)
  expect not stock.seize(4, 0)

  stock.swallow(0)
  expect stock.eaten == 3 and stock.beaks == [0, 1]
  expect stock.seize(4, 0)
}

test "a hatchling takes the number of an eaten fish, and counts as a new one" {
  var stock = Stock(1, 2)
  expect stock.seize(0, 0)
  stock.swallow(0)
  stock.hatch(0)
  expect stock.seize(0, 1) and stock.hatched == 2
}

test "fish that are handed to a chick come from its parent's beak, and are eaten once" {
  var stock = Stock(5, 2)
  expect stock.seize(0, 0) and stock.seize(1, 1) and stock.seize(2, 1) and stock.seize(4, 1)
  stock.hand_over(1, 2)
  expect stock.fates == [:held(0), :eaten, :eaten, :swimming, :held(1)]
  expect stock.beaks == [1, 1] and stock.eaten == 2

  stock.swallow(1)
  expect stock.beaks == [1, 0] and stock.eaten == 3
}
