import ../rules/diver { full_lungs }
import ../rules/ice { ice_from }
import ./sides { SideWatch }

// Follows one dive from x = 50 m, and returns the bird as it was after each tick.
fn dive_to(goal: Vec2, ice: Ice, prey: Prey? = none) -> List<Diver> {
  var dice = Dice(1), diver = Diver.afloat(5000, full_lungs), track = List<Diver>()
  var dive = Dive(50, goal, edit dice)
  while track.is_empty() or diver.is_under() {
    seen = if prey is some(fish) and (fish.at - place_of(diver.spot)).length() < 9 {
      prey
    } else {
      none
    }

    diver.act(dive.wish(diver, ice, seen, false, 200), ice)
    track.push(diver)
  }

  track
}

fn passes(track: [Diver], place: Vec2, within: F32) -> Bool {
  track.any(diver => (place_of(diver.spot) - place).length() < within)
}

test "a bird that finds nothing at its goal soon gives up, with air to spare" {
  track = dive_to(vec2(60, 30), Ice())
  expect passes(track, vec2(60, 30), 4)
  expect track.all(diver => diver.spot.depth < 3600 and diver.air > 8000)
}

test "a bird leaves its course for a fish, and chases it until the air runs low" {
  fish = Prey { number: 0, at: vec2(56, 20), velocity: Vec2.zero() }
  track = dive_to(vec2(50, 60), Ice(), prey: fish)
  last = track[track.size - 1]
  expect passes(track, fish.at, 1) and not passes(track, vec2(50, 60), 20)
  expect last.spending.chasing > 14_000 and last.air < 2200
}

test "a bird reaches a goal under a floe, and comes out at the edge" {
  ice = ice_from(5000, 15_000)
  track = dive_to(vec2(75, 30), ice)
  expect passes(track, vec2(75, 30), 5)
  expect 4000 < track[track.size - 1].spot.x <= 5000
}

test "a goal that is too deep is given up on the way" {
  track = dive_to(vec2(50, 89), Ice())
  expect passes(track, vec2(50, 70), 4) and not passes(track, vec2(50, 89), 9)
}

// Chases a fish that never gets caught, from x = 50 m. Returns how many of the bird's strokes the
// rules had to overrule, and the air that it had to spare when it turned back.
fn chase_in_vain(fish: Vec2, ice: Ice, seed: u32) -> (Int, Int) {
  var dice = Dice(seed), diver = Diver.afloat(5000, full_lungs), overruled = 0, spare = 0
  var dive = Dive(50, fish, edit dice)
  loop {
    wish = dive.wish(diver, ice, Prey { number: 0, at: fish, velocity: Vec2.zero() }, false, 200)
    diver.act(wish, ice)
    if wish != :swim(diver.spot, diver.effort) { overruled += 1 }
    if diver.effort != :returning { spare = spare_air(diver, ice) }
    if not diver.is_under() { return (overruled, spare) }
  }
}

test "a bird turns back by itself, with a margin, and finds its own way around the ice" (
  seed: u32,
) {
  floe = ice_from(5000, 15_000)
  for (fish, ice) in [(vec2(56, 30), Ice()), (vec2(70, 30), floe), (vec2(62, 4), floe)] {
    (overruled, spare) = chase_in_vain(fish, ice, seed)
    expect overruled == 0 and 1000 < spare < 2200
  }
}

test "a bird needs 0.6 seconds to get a grip on one fish before it strikes at the next" {
  var dice = Dice(1), ticks = 0
  var dive = Dive(50, vec2(50, 30), edit dice)
  expect dive.can_strike()
  dive.note_catch()
  while not dive.can_strike() {
    _ = dive.wish(Diver.afloat(5000, full_lungs), Ice(), none, false, 200)
    ticks += 1
  }

  expect 36 <= ticks <= 37
}

test "a bird that swims square into a floe isn't turned back by that" {
  ice = ice_from(5000, 15_000)
  expect chase_in_vain(vec2(62, 4), ice, 3_920_361_003).0 == 0

  // This fish is straight above a bird that's already up against the floe.
  var dice = Dice(1), diver = Diver.afloat(5000, full_lungs)
  for depth in 34..=340 by 34 { diver.act(:swim(Spot { x: 5000, depth }, :descending), ice) }
  diver.act(:swim(Spot { x: 5040, depth: 340 }, :chasing), ice)
  var dive = Dive { ..Dive(50, vec2(50, 5), edit dice), heading: -pi / 2 }
  fish = Prey { number: 0, at: vec2(50.4, 3), velocity: Vec2.zero() }
  diver.act(dive.wish(diver, ice, fish, false, 200), ice)
  expect diver.effort == :chasing
}

test "a bird that dives beside either side of the sea steers away from it" (seed: u32) {
  for x in [F32(3), 197] {
    var dice = Dice(seed), diver = Diver.afloat(across_at(x), full_lungs)
    var dive = Dive(x, vec2(x, 60), edit dice)
    for _ in 0..2 * 60 { diver.act(dive.wish(diver, Ice(), none, false, 200), Ice()) }
    expect 500 < diver.spot.x < 19_500
  }
}

// In meters. A place is this far in from one side of a sea that's 60 wide, and may be beyond it.
type Inset = Int where -3 <= it <= 12
type Meters = Int where 3 <= it <= 81

// The bird sees each of the fish in turn, however far off it is, and never catches one.
fn dive_near_side(
  seed: u32,
  is_right: Bool,
  has_floe: Bool,
  start: Inset,
  goal: (Inset, Meters),
  fish: [(Inset, Meters)?; 3],
  seconds: u8,
) {
  (side, inward) = if is_right { (F32(60), F32(-1)) } else { (F32(0), F32(1)) }
  ice = if has_floe { ice_from(600, 5400) } else { Ice() }
  x = side + inward * F32(start.clamp(2, if has_floe { 6 } else { 12 }))
  var dice = Dice(seed), diver = Diver.afloat(across_at(x), full_lungs), ticks = 0
  var dive = Dive(x, vec2(side + inward * F32(goal.0), F32(goal.1)), edit dice)
  var watch = SideWatch(60, 1)
  while ticks == 0 or diver.is_under() {
    prey = fish[ticks / (60 * Int(seconds) + 30) % 3].map(((inset, depth)) => Prey {
      number: 0,
      at: vec2(side + inward * F32(inset), F32(depth)),
      velocity: Vec2.zero(),
    })

    diver.act(dive.wish(diver, ice, prey, false, 60), ice)
    ticks += 1
    watch.check([diver])
  }
}

test "whatever it's after, a diver doesn't stay at a side for over 5 seconds" (
  seed: u32,
  is_right: Bool,
  has_floe: Bool,
  start: Inset,
  goal: (Inset, Meters),
  fish: [(Inset, Meters)?; 3],
  seconds: u8,
) {
  dive_near_side(seed, is_right, has_floe, start, goal, fish, seconds)
}

test "a deep diver that spends the last of its spare air on turning back doesn't come up a side" {
  dive_near_side(1_309_262, false, false, 10, (0, 3), [(4, 79), (4, 74), (4, 75)], 0)
}
