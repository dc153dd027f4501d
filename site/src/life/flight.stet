// How a bird steers in the air. Like a dive, it only makes wishes. Lengths are in centimeters.
import ../rules/diver { Aloft, Diver, Wish, longest_flap }

// A bird climbs to about this height on a long flight, unless its goal is higher.
const cruising_height = 900

// It aims at a point no farther ahead than this, so it climbs steeply at first and then levels out.
const lookahead = 1500

// A flight starts and ends at this many centimeters in a tick.
const slowest_flap = 10

// `ticks` is how long ago the bird set out.
pub fn toward(goal: Aloft, diver: Diver, ticks: Int) -> Wish {
  if not diver.is_flying() { return :fly(Aloft { x: diver.spot.x, height: slowest_flap }) }

  away = (goal.x - diver.spot.x).abs()
  way_left = away + (goal.height - diver.height).abs()
  pace = min(slowest_flap + min(ticks, way_left / 25), longest_flap)
  if way_left <= pace { return :fly(goal) }

  // The aim is above the goal until the last moment, so that the bird can't come down short of it.
  climb = min(goal.height + away.ceil_div(2), max(goal.height, cruising_height)) - diver.height
  rise = climb * pace / max(min(away, lookahead) + climb.abs(), pace)
  run = pace - rise.abs()
  :fly(Aloft {
    x: goal.x.clamp(diver.spot.x - run, diver.spot.x + run),
    height: diver.height + rise,
  })
}
