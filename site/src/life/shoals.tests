import ../rules/stock { Fate }
import ./school { center_to }

fn two_schools() -> Shoals {
  var dice = Dice(1)
  Shoals(80, 2, edit dice)
}

test "a bird sees the nearest fish, and none that is out of range" {
  shoals = two_schools()
  from = vec2(56, 40)
  prey = shoals.nearest(from, 9) else panic("the second school is just below")
  expect shoals.swimming().all(fish => (fish.at - from).length() >= (prey.at - from).length())
  expect prey.number >= fish_per_school
  expect shoals.nearest(vec2(56, 32), 9) is none
}

test "a bird sees a fish that is trailing far behind a dragged school" {
  var shoals = two_schools()
  fish = copy shoals.schools[0].fish[0]
  shoals.move_school(0, center_to(vec2(24, 70)), is_paused: false)
  expect shoals.nearest(fish.at, 0.8)?.number == 0
}

test "a fish that two birds have both seen goes to the first, and is then gone from the water" {
  var shoals = two_schools()
  prey = shoals.nearest(vec2(24, 22), 9) else panic("the first school is here")
  expect shoals.seize(prey, 0) and not shoals.seize(prey, 1)
  expect shoals.swimming().size == 2 * fish_per_school - 1
  expect shoals.swimming().all(fish => fish.at != prey.at)
  expect shoals.nearest(prey.at, 9)?.number != prey.number
}

test "a school that has been eaten grows back" {
  var shoals = two_schools(), dice = Dice(2)
  for _ in 0..100 {
    _ = shoals.seize(shoals.nearest(vec2(24, 22), 15) else panic("there are more to eat"), 0)
    shoals.swallow(0)
  }

  for _ in 0..150 * 60 { shoals.hatch_some(edit dice) }
  expect 75 < shoals.stock.hatched - 2 * fish_per_school < 100
}

test "in the widest sea, the fish that birds see and the page draws are the ones left swimming" (
  seed: u32,
  taken: List<u16>,
  near: u16,
) {
  var dice = Dice(seed)
  var shoals = Shoals(236, 1, edit dice)
  everyone = shoals.schools.flat_map(school => school.fish)
  for pick in taken + [near] {
    _ = shoals.stock.seize(Int(pick) * 37 % everyone.size, 0)
    shoals.swallow(0)
  }

  var left = List<Fish>()
  for number, fish in everyone {
    if shoals.stock.fates[number] == Fate.swimming { left.push(fish) }
  }

  expect shoals.swimming() == left

  from = everyone[Int(near) * 37 % everyone.size].at
  nearest = left.min_by(fish => (fish.at - from).length_squared()) else panic("few were taken")
  for range in [F32(0.8), 8] {
    seen = shoals.nearest(from, range).map(prey => everyone[prey.number])
    expect seen
      == if (nearest.at - from).length_squared() < range * range { some(nearest) } else { none }
  }
}

// Places are in meters.
type Upset = drag(is_second: Bool, x: u8, y: u8) | hunt(x: u8, y: u8, ticks: u8)

test "however the schools are dragged and hunted, a bird sees the nearest fish that's in range" (
  upsets: List<Upset>,
  near: u16,
  off: (i8, i8),
) {
  var shoals = two_schools(), dice = Dice(2)
  for upset in upsets {
    match upset {
      :drag(is_second, x, y) => shoals.move_school(
        if is_second { 1 } else { 0 },
        center_to(vec2(F32(x), F32(y))),
        is_paused: false,
      )
      :hunt(x, y, ticks) => for _ in 0..ticks / 4 {
        shoals.step(0, [vec2(F32(x), F32(y)) / 4], edit dice)
      }
    }

    fish = shoals.swimming()
    for range in [F32(0.8), 8] {
      from = fish[Int(near) * 37 % fish.size].at + vec2(F32(off.0), F32(off.1)) * (range / 100)
      in_range =
        fish.map(one => (one.at - from).length_squared()).filter(squared => squared < range * range)
      expect shoals.nearest(from, range).map(prey => (prey.at - from).length_squared())
        == in_range.min_by(it => it)
    }
  }
}

test "a hatchling starts as a speck in the place of the fish that was eaten, and grows" {
  var shoals = two_schools(), dice = Dice(2)
  expect shoals.stock.seize(200, 0)
  shoals.swallow(0)
  for _ in 0..1_000_000 { shoals.hatch_some(edit dice) }
  expect shoals.schools[1].fish[10].growth == 0
    and shoals.swimming().count(fish => fish.growth < 1) == 1

  for _ in 0..4 * 60 { shoals.step(0, [], edit dice) }
  expect shoals.schools[1].fish[10].growth == 1
}
