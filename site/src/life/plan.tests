import ../rules/ice { Floe }

test "a bird goes back to its last catch" {
  var dice = Dice(1)
  plan = Plan.after_dive(vec2(40, 33), 70, 100, edit dice)
  expect plan == Plan { place: vec2(40, 33), source: :own_catch }
}

test "birds that caught nothing probe shallow and deep, inside the sea" {
  var dice = Dice(1), plans = List<Plan>()
  for _ in 0..50 { plans.push(Plan.after_dive(none, 2, 100, edit dice)) }
  expect plans.all(plan => plan.source == :probe and 10 <= plan.place.x <= 28)
  expect plans.any(plan => plan.place.y < 20) and plans.any(plan => plan.place.y > 60)
}

test "a bird copies the fullest beak that it can see, if that beats its own" (seed: u32) {
  var dice = Dice(seed)
  successes = [
    Success { bird: 2, x: 44, fish: 1, caught_at: vec2(40, 30) },
    Success { bird: 4, x: 20, fish: 2, caught_at: vec2(15, 20) },
    Success { bird: 7, x: 55, fish: 2, caught_at: vec2(60, 50) },
    Success { bird: 9, x: 5, fish: 3, caught_at: vec2(10, 10) },
  ]

  plan = Plan.copied(45, 0, successes, 100, edit dice) else panic("three of them are neighbors")
  expect plan.source == :neighbor(7) and (plan.place - vec2(60, 50)).length() <= 5
  expect Plan.copied(45, 2, successes, 100, edit dice) is none
  expect Plan.copied(90, 0, successes, 100, edit dice) is none
  expect Plan.copied(45, 0, [], 100, edit dice) is none
}

test "a scout picks evenly from all the open water, and guesses at the depth" {
  floes = [Floe { left: 12_000, right: 18_800 }, Floe { left: 2200, right: 8000 }]
  ice = Ice.from_floes(floes) else panic("they're far apart")
  var dice = Dice(1), plans = List<Plan>()
  for _ in 0..700 { plans.push(Plan.scouted(ice, 200, edit dice)) }
  expect plans.all(plan => plan.source == :probe and 14 <= plan.place.y <= 66)

  // The stretches of open water are 20, 40 and 10 meters long.
  counts = [(F32(2), F32(22)), (80, 120), (188, 198)].map(
    ((from, to)) => plans.count(plan => from <= plan.place.x <= to)
  )
  expect counts.sum() == 700
  expect 160 < counts[0] < 240 and 350 < counts[1] < 450 and 70 < counts[2] < 130
}
