// A school of fish, which mills around a wandering center and parts for a hunting bird.
import math { tau }
import shading { Vec2, clamp, cos, mix, modulo, saturate, sin, sqrt, vec2 }
import ./day
import ./dice { Dice }
import ./units { tick_seconds }

pub const fish_per_school = 190

// A school's center stays between these depths, and `side_gap` from each side. It can go a little
// deeper than any bird can chase it.
const shallowest_center = 8
const deepest_center = 75
const side_gap = 8

// No fish goes outside these depths, or farther than `spill` past a side.
pub const shallowest_fish = 3
pub const deepest_fish = 81
const spill = 3

// A school that has gathered lies within this ellipse around its center.
pub const school_radii = vec2(12, 8)

// Schools climb at night, as the plankton that they eat does. These are in meters.
const nightly_climb = 14
const sinking_when_hunted = 14

// A fish flees from a bird that is within this many meters.
const wariness = 4

// `lap` is the angle that a fish has reached on its way around the school, and `radius` and `level`
// say which ring it swims in. `fright` and `growth` run from 0 to 1.
pub data Fish {
  at: Vec2,
  velocity: Vec2 = Vec2.zero(),
  lap: F32,
  radius: F32,
  level: F32,
  fright: F32 = 0,
  growth: F32 = 1,
}

// The school's center is `straying` away from its `home`, which only the viewer can move. `drift`
// is the direction in which it's wandering, in radians. `alarm` runs from 0 to 1, and is how much
// it has been hunted lately. `corners` are those of a box around its fish, which may be far from
// its center.
pub type School {
  pub readonly center: Vec2,
  pub readonly fish: List<Fish>,
  home: Vec2,
  straying: Vec2 = Vec2.zero(),
  drift: F32,
  sway: F32,
  alarm: F32 = 0,
  corners: (Vec2, Vec2) = (Vec2.zero(), Vec2.zero()),
}

pub fn School.new(center: Vec2, edit dice: Dice) -> School {
  var school = School {
    center,
    fish: [],
    home: center,
    drift: dice.between(0, tau),
    sway: dice.between(0, tau),
  }

  for _ in 0..fish_per_school {
    level = dice.between(-1, 1)
    radius = sqrt(dice.between(0.08, 1) * (1.1 - level * level))
    var fish = Fish { at: center, lap: dice.between(0, tau), radius, level }
    fish.at += fish.place_in_school(school.sway)
    school.fish.push(fish)
  }

  school.measure()
  school
}

// Call this whenever the fish have moved.
fn School.measure(edit self) {
  var low = @fish[0].at, high = @fish[0].at
  for fish in @fish { (low, high) = (low.min(fish.at), high.max(fish.at)) }
  @corners = (low, high)
}

// If this is false, none of the school's fish is within `range` of the place.
pub fn School.is_near(self, place: Vec2, range: F32) -> Bool {
  (place.max(@corners.0).min(@corners.1) - place).length_squared() < range * range
}

// The center, if the fish have gathered around it, and otherwise the middle of the fish.
pub fn School.seen_at(self) -> Vec2 {
  middle = vec2(@fish.sum(fish => fish.at.x), @fish.sum(fish => fish.at.y)) / F32(@fish.size)
  if (middle - @center).length() < 1 { @center } else { middle }
}

// The school is a flattened whirl, seen from the side, which slowly tilts and stretches.
fn Fish.place_in_school(self, sway: F32) -> Vec2 {
  x = cos(@lap) * @radius * (8 + sin(sway * 2) * 1.5) + @level * sin(sway * 3) * 2.5
  y = @level * (3.4 - sin(sway * 2) * 0.7) + sin(@lap) * @radius * 0.9
  vec2(x, y + x * sin(sway) * 0.22 + sin(x * 0.3 + sway * 5) * 0.7)
}

// What the viewer does to a school. In a drag, `offset` is where it was picked up, measured from
// where it was seen.
pub type Move = drag(hand: Vec2, offset: Vec2) | shift(offset: Vec2)

// The fish swim after the center. In a pause they can't, so they're carried there instead, and the
// move starts from where they're seen.
pub fn School.move(edit self, move: Move, is_paused: Bool, sea_width: F32) {
  from = if is_paused { @seen_at() } else { @center }
  to = match move {
    :shift(offset) => from + offset
    :drag(hand, offset) if is_paused => hand - offset
    // A school that's caught by a straggler still gathers around the hand.
    :drag(hand, offset) => hand - offset.max(-school_radii).min(school_radii)
  }

  @center = clamp_center(to, sea_width)
  @home = @center - @straying
  if is_paused { @carry_fish(@center - from, sea_width) }
}

// A fish that would be carried out of bounds takes its own place in the school, so that they don't
// pile up in a line.
fn School.carry_fish(edit self, offset: Vec2, sea_width: F32) {
  for edit fish in @fish {
    fish.at += offset
    if fish.at != clamp_fish(fish.at, sea_width) {
      fish.at = clamp_fish(@center + fish.place_in_school(@sway), sea_width)
    }
  }

  @measure()
}

fn clamp_center(place: Vec2, sea_width: F32) -> Vec2 {
  x = clamp(place.x, side_gap, sea_width - side_gap)
  vec2(x, clamp(place.y, shallowest_center, deepest_center))
}

fn clamp_fish(place: Vec2, sea_width: F32) -> Vec2 {
  x = clamp(place.x, -spill, sea_width + spill)
  vec2(x, clamp(place.y, shallowest_fish, deepest_fish))
}

// A hatchling starts as a speck, in the place of a fish that was eaten.
pub fn School.hatch(edit self, fish: Int) { @fish[fish].growth = 0 }

pub fn School.wander(edit self, time: F32, sea_width: F32, edit dice: Dice) {
  @drift = modulo(@drift + dice.between(-2, 2) * tick_seconds, tau)
  sinking = @alarm * sinking_when_hunted - (1 - day.daylight(time)) * nightly_climb
  wanted = vec2(cos(@drift) * 10, sin(@drift) * 4 + sinking)
  @straying = @straying.mix(wanted, tick_seconds / 30)
  @center = clamp_center(@home + @straying, sea_width)
}

// `birds` has the places of the birds that are under water.
pub fn School.swim(edit self, birds: [Vec2], sea_width: F32) {
  @sway = modulo(@sway + tick_seconds * 0.09, tau)
  hunters = birds.count(bird => (bird - @center).length() < 16)
  @alarm = mix(@alarm, saturate(F32(hunters) / 4), tick_seconds / 20)
  threats = birds.filter(bird => @is_near(bird, wariness))
  for edit fish in @fish {
    fish.swim(@center + fish.place_in_school(@sway), threats, sea_width)
  }

  @measure()
}

fn Fish.swim(edit self, goal: Vec2, threats: [Vec2], sea_width: F32) {
  var escape = Vec2.zero()
  for threat in threats {
    away = @at - threat
    if away.length_squared() < wariness * wariness {
      escape += away.normalize_or_zero() * (1 - away.length() / wariness)
    }
  }

  // The inner fish are the keenest to keep up, so a school that is dragged draws out into a ribbon.
  to_goal = goal - @at
  wanted = to_goal * (mix(2.6, 1.1, @radius) / (1 + to_goal.length() * 0.05))
  @velocity += ((wanted - @velocity) * 5 + escape * 62) * tick_seconds
  @at = clamp_fish(@at + @velocity * tick_seconds, sea_width)
  @lap = modulo(@lap + mix(0.62, 0.36, @radius) * tick_seconds, tau)
  @fright = max(@fright - tick_seconds * 1.5, saturate(escape.length() * 1.6))
  @growth = min(@growth + tick_seconds * 0.3, 1)
}
