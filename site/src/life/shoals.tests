fn two_schools() -> Shoals {
  var dice = Dice(1)
  Shoals(80, 2, edit dice)
}

test "a bird sees the nearest fish, and none that is out of range" {
  shoals = two_schools()
  from = vec2(56, 40)
  prey = shoals.nearest(from, 9) else panic("the second school is just below")
  expect shoals.swimming().all(fish => (fish.at - from).length() >= (prey.at - from).length())
  expect prey.number >= fish_per_school
  expect shoals.nearest(vec2(56, 32), 9) is none
}

test "a fish that two birds have both seen goes to the first, and is then gone from the water" {
  var shoals = two_schools()
  prey = shoals.nearest(vec2(24, 22), 9) else panic("the first school is here")
  expect shoals.seize(prey, 0) and not shoals.seize(prey, 1)
  expect shoals.swimming().size == 2 * fish_per_school - 1
  expect shoals.swimming().all(fish => fish.at != prey.at)
  expect shoals.nearest(prey.at, 9)?.number != prey.number
}

test "a school that has been eaten grows back" {
  var shoals = two_schools(), dice = Dice(2)
  for _ in 0..100 {
    _ = shoals.seize(shoals.nearest(vec2(24, 22), 15) else panic("there are more to eat"), 0)
    shoals.swallow(0)
  }

  for _ in 0..150 * 60 { shoals.hatch_some(edit dice) }
  expect 75 < shoals.stock.hatched - 2 * fish_per_school < 100
}
