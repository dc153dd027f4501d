import ./diver { Aloft, Effort, Spot, full_lungs }
import ./ice { Floe, ice_from }

// The first bird floats, and the second is straight below x = 10,000.
fn sea_with_bird_at(depth: Int) -> Sea {
  var sea = Sea(Ice())
  sea.add_bird(10_000, full_lungs)
  sea.add_bird(10_000, full_lungs)
  for next in 20..=depth by 20 {
    sea.step([:rest(10_000), :swim(Spot { x: 10_000, depth: next }, :descending)])
  }

  sea
}

test "ice may come to the very limit of a bird's air, and no farther" {
  // The way down cost 14,000 and the way up costs 7,000, which leaves 3,000 for going around.
  var sea = sea_with_bird_at(7000)
  expect sea.place_ice(ice_from(7000, 20_000)) is none
  expect sea.place_ice(ice_from(6999, 20_000)) == 1
  expect sea.ice == ice_from(7000, 20_000)
}

test "ice can't be put on a bird that is just below the surface" {
  var shallow = sea_with_bird_at(320), deeper = sea_with_bird_at(340)
  expect shallow.place_ice(ice_from(9000, 11_000)) == 1
  expect deeper.place_ice(ice_from(9000, 11_000)) is none

  shallow.step([:rest(10_000), :swim(Spot { x: 10_000, depth: 339 }, :descending)])
  expect shallow.place_ice(ice_from(9000, 11_000)) == 1
}

test "ice may be put under a bird that is flying, however low" {
  var sea = sea_with_bird_at(0)
  sea.step([:rest(10_000), :fly(Aloft { x: 10_000, height: 1 })])
  expect sea.divers[1].is_flying() and sea.place_ice(ice_from(600, 20_000)) is none
}

type Nudge = Int where -20 <= it <= 20
type Move = swim(across: Nudge, down: Nudge, effort: Effort, ticks: u8) | freeze(Floe)

test "whatever birds and ice do, every bird comes up in open water" (moves: List<Move>) {
  var sea = sea_with_bird_at(4000)
  for move in moves {
    match move {
      :freeze(floe) => _ = sea.place_ice(ice_from(floe.left, floe.right))
      :swim(across, down, effort, ticks) => {
        for _ in 0..ticks {
          step_and_watch(edit sea, sea.divers.map(diver => nudged(diver, across, down, effort)))
        }
      }
    }
  }

  // The farthest way home is 24,000 centimeters, and a bird swims 18 of them in a tick.
  for _ in 0..1340 { step_and_watch(edit sea, [:rest(0), :rest(0)]) }
  expect sea.divers.all(diver => not diver.is_under())
}

fn nudged(diver: Diver, across: Nudge, down: Nudge, effort: Effort) -> Wish {
  x = (diver.spot.x + across).clamp(0, 24_000)
  :swim(Spot { x, depth: (diver.spot.depth + down).clamp(0, 9000) }, effort)
}

fn step_and_watch(edit sea: Sea, wishes: [Wish]) {
  were_under = sea.divers.map(diver => diver.is_under())
  sea.step(wishes)
  for i, diver in sea.divers {
    if were_under[i] and not diver.is_under() { expect sea.ice.is_open(diver.spot.x) }
  }
}
