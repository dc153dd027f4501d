import ../rules/diver { full_lungs }
import ../rules/ice { Floe }

// Follows one dive from x = 50 m, and returns the bird as it was after each tick.
fn dive_to(goal: Vec2, ice: Ice, prey: Prey? = none) -> List<Diver> {
  var dice = Dice(1), diver = Diver.afloat(5000, full_lungs), track = List<Diver>()
  var dive = Dive(50, goal, edit dice)
  while track.is_empty() or diver.is_under() {
    seen = if prey is some(fish) and (fish.at - place_of(diver.spot)).length() < 9 {
      prey
    } else {
      none
    }

    diver.act(dive.wish(diver, ice, seen, false, 200), ice)
    track.push(diver)
  }

  track
}

fn passes(track: [Diver], place: Vec2, within: F32) -> Bool {
  track.any(diver => (place_of(diver.spot) - place).length() < within)
}

test "a bird that finds nothing at its goal soon gives up, with air to spare" {
  track = dive_to(vec2(60, 30), Ice())
  expect passes(track, vec2(60, 30), 4)
  expect track.all(diver => diver.spot.depth < 3600 and diver.air > 8000)
}

test "a bird leaves its course for a fish, and chases it until the air runs low" {
  fish = Prey { number: 0, at: vec2(56, 20), velocity: Vec2.zero() }
  track = dive_to(vec2(50, 60), Ice(), prey: fish)
  last = track[track.size - 1]
  expect passes(track, fish.at, 1) and not passes(track, vec2(50, 60), 20)
  expect last.spending.chasing > 14_000 and last.air < 2200
}

test "a bird reaches a goal under a floe, and comes out at the edge" {
  ice = Ice.from_floes([Floe { left: 5000, right: 15_000 }]) else panic("one floe is never crowded")
  track = dive_to(vec2(75, 30), ice)
  expect passes(track, vec2(75, 30), 5)
  expect 4000 < track[track.size - 1].spot.x <= 5000
}

test "a goal that is too deep is given up on the way" {
  track = dive_to(vec2(50, 89), Ice())
  expect passes(track, vec2(50, 70), 4) and not passes(track, vec2(50, 89), 9)
}
