import ../world { World }

test "a diving bird trails a track, and each fish that is caught leaves a mark" {
  var world = World(70)
  for _ in 0..30 {
    for _ in 0..60 { world.step() }
    newest = world.curtain.strands.filter(strand => strand.born == world.time())
    expect world.colony.places_under_water().all(place => newest.any(strand => strand.to == place))
  }

  expect world.curtain.strands.size > 1000
  expect world.curtain.strands.all(strand => (strand.to - strand.from).length() < 1)

  stock = world.shoals.stock
  expect world.curtain.catches.size == stock.eaten + stock.beaks.sum()
}

test "old traces are forgotten, so the curtain doesn't grow for ever" {
  var world = World(60)
  for _ in 0..90 * 60 { world.step() }
  expect 20 <= world.curtain.strands[0].born < 21
  expect world.curtain.catches[0].born >= 20 and world.curtain.splashes.size < 10
}
