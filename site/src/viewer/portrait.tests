import shading { vec2 }
import ../rules/burrow { chick_that_has }
import ../rules/diver { Spot }
import ../rules/ice { ice_from }
import ./camera

test "every bird of the widest sea has a name of its own" {
  expect Set.of(names).size >= World(camera.sea_width_for(100)).colony.birds.size
}

test "a diver's shares are what it has spent, what it needs and what is left" {
  ice = ice_from(5000, 9000)
  var diver = Diver.afloat(5000, full_lungs)
  for k in 1..=50 {
    diver.act(:swim(Spot { x: 5000, depth: k * 20 }, :descending), ice)
  }

  for k in 1..=20 {
    diver.act(:swim(Spot { x: 5000 + k * 20, depth: 1000 }, :chasing), ice)
  }

  expect shares(diver, ice).map(share => share.air) == [1400, 19_400, 0, 1200, 2000]
  expect doing(diver, 2, :fishing) == "Hunting at 10 m, with 2 fish"
}

test "a resting bird says how long it has to go, and what it means to do next" {
  expect doing(Diver.afloat(100, 6000), 0, :fishing) == "Resting for 10 s more, with an empty beak"
  expect doing(Diver.afloat(100, 24_000), 3, :fishing) == "Ready to dive"
  expect reason(Plan { place: vec2(80, 33.6), source: :neighbor(2) }) == "Plan: 34 m, copying Dagny"
}

test "each bird's card has its own fish, and under water its shares add up to one breath" {
  world = World.under_way(236)
  expect world.colony.sea.divers.any(diver => diver.is_under() and diver.spending.returning > 0)
  for number, diver in world.colony.sea.divers {
    (card, fish) = (Portrait.about(number, world), world.shoals.stock.beaks[number])
    parent = world.colony.birds[number].parent
    expect card.doing == doing(diver, fish, parent?.errand else :fishing)
    expect card.chick == parent.map(its => news_of_chick(its.burrow))
    expect card.shares.sum(share => share.air) == if diver.is_under() { 24_000 } else { diver.air }
  }
}

test "a parent's card gives its errand, and how its chick is doing" {
  diver = Diver.afloat(100, 6000)
  expect doing(diver, 3, :deciding) == "Resting for 10 s more, with 3 fish"
  expect doing(diver, 3, :flying_home) == "Flying home, with 3 fish"
  expect doing(diver, 1, :feeding) == "At the burrow, feeding its chick"
  expect doing(diver, 1, :flying_back) == "Flying back, with 1 fish"
  expect doing(diver, 0, :scouting) == "Scouting, with an empty beak"
  expect news_of_chick(chick_that_has(5, 2)) == "Chick: 2 of 4 in its belly · has had 5 of 9"
}

test "a scout's card says that its plan is a guess" {
  var world = World.under_way(104), scouts = 0
  for _ in 0..60 * 60 {
    world.step()
    for number in 0..world.colony.birds.size {
      card = Portrait.about(number, world)
      if not card.doing.starts_with("Scouting") { continue }
      expect card.plan.ends_with("on a guess")
      scouts += 1
    }
  }

  expect scouts > 0
}
