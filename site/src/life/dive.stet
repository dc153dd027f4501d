// How a bird steers under water. It only makes wishes, which the rules may refuse, so nothing here
// has to be right for the bird to be safe.
import math { pi, tau }
import shading { Vec2, clamp, direction, modulo, sign, sin, smoothstep, vec2 }
import ../rules/diver { Diver, Effort, Spot, Wish, air_to_return, deepest, is_water }
import ../rules/ice { Ice, draft }
import ./dice { Dice }
import ./shoals { Prey }
import ./units { across_at, margin, meters, place_of, spot_at, tick_seconds }

// A bird takes this many seconds to get a grip on one fish before it can strike at another.
const handling_seconds = 0.6

// A bird that's pressed against a side spends almost no air, so that wouldn't turn it back. It
// gives up once it has been within `beside` meters of one for this many seconds of a dive.
const seconds_at_side = 1.5
const beside = 2.5

// `heading` is in radians. `caution` is the air that the bird likes to have in hand when it turns,
// which pays for a graceful curve and for a little ice that it didn't expect. `lean` is the slope
// of its way back, and `patience` the seconds that it will search without seeing a fish.
pub type Dive {
  pub readonly heading: F32 = pi / 2,
  goal: Vec2,
  caution: Int,
  lean: F32,
  patience: F32,
  handling: F32 = 0,
  time_at_side: F32 = 0,
}

pub fn Dive.new(from_x: F32, goal: Vec2, edit dice: Dice) -> Dive {
  Dive {
    goal,
    caution: dice.between(1100, 2200).to_int_clamped(),
    lean: sign(goal.x - from_x) * dice.between(0.1, 0.6),
    patience: dice.between(0.3, 1.1),
  }
}

// The air that a bird has beyond what it needs to come back.
fn spare_air(diver: Diver, ice: Ice) -> Int { diver.air - air_to_return(diver.spot, ice) }

pub fn Dive.can_strike(self) -> Bool { @handling <= 0 }

pub fn Dive.note_catch(edit self) { @handling = handling_seconds }

// `prey` is the nearest fish that the bird can see.
pub fn Dive.wish(
  edit self,
  diver: Diver,
  ice: Ice,
  prey: Prey?,
  is_full: Bool,
  sea_width: F32,
) -> Wish {
  at = place_of(diver.spot)
  effort = if is_full { Effort.returning } else { @choose_effort(diver, ice, prey) }
  course = match effort {
    :descending => @course_down(at)
    :chasing => @course_after(prey, at)
    :returning => @course_home(diver, ice, sea_width)
  }

  @handling -= tick_seconds
  if effort == :chasing and prey is none { @patience -= tick_seconds }
  from_side = min(at.x, sea_width - at.x)
  if from_side < beside { @time_at_side += tick_seconds }
  inward = smoothstep(9, margin, at.x) - smoothstep(9, margin, sea_width - at.x)
  @turn_toward(course.normalize_or_zero() + vec2(inward * 0.7, 0), turning_rate(effort))
  next = at + direction(@heading) * (speed(effort) * tick_seconds)

  // With no air to spare, a bird can only go straight up. So it edges away from a side before
  // then, or it would spend the whole climb against it.
  limit = if spare_air(diver, ice) < 150 { min(from_side + 0.1, beside) } else { margin }
  ahead = spot_at(vec2(clamp(next.x, limit, sea_width - limit), next.y))
  to = around_ice(diver.spot, ahead, ice)

  // A bird that is pressed square against a floe or a side dips a little, since the rules would
  // turn it back for wishing to stay where it is.
  :swim(
    if to == diver.spot { Spot { ..to, depth: min(to.depth + 1, deepest) } } else { to },
    effort,
  )
}

// In meters a second.
table speed(effort: Effort) -> F32 {
  :descending => 9.5
  :chasing    => 11
  :returning  => 9
}

// In radians a second.
table turning_rate(effort: Effort) -> F32 {
  :descending => 1.8
  :chasing    => 4.6
  :returning  => 3.4
}

fn Dive.choose_effort(self, diver: Diver, ice: Ice, prey: Prey?) -> Effort {
  if not diver.is_under() { return :descending }
  has_given_up = @patience <= 0 or @time_at_side >= seconds_at_side
  if diver.effort == :returning or spare_air(diver, ice) < @caution or has_given_up {
    return :returning
  }

  has_arrived = (place_of(diver.spot) - @goal).length() < 5
  if diver.effort == :chasing or prey is not none or has_arrived { :chasing } else { :descending }
}

// A bird starts straight down, which takes it clear of any ice, and then bends toward its goal.
fn Dive.course_down(self, at: Vec2) -> Vec2 {
  to_goal = @goal - at
  bend = smoothstep(1.5, 5, at.y) * (0.45 + smoothstep(30, 4, to_goal.y) * 0.55)
  vec2(to_goal.x * bend + sin(at.y * 0.16 + @lean * 40) * to_goal.y * 0.07, to_goal.y)
}

// With nothing to aim for, a bird levels out and keeps going.
fn Dive.course_after(self, prey: Prey?, at: Vec2) -> Vec2 {
  if prey is some(fish) and @can_strike() { return fish.at + fish.velocity * 0.12 - at }
  direction(@heading) * vec2(1, 0.85) + vec2(@lean * 0.1, 0)
}

fn Dive.course_home(self, diver: Diver, ice: Ice, sea_width: F32) -> Vec2 {
  at = place_of(diver.spot)
  to_opening = meters(ice.nearest_opening(diver.spot.x) - diver.spot.x)
  if to_opening != 0 {
    return vec2(to_opening + sign(to_opening) * 2, meters(draft) + 2 - at.y)
  }

  // In open water it slants off to one side, for as long as it has the air and the room.
  ahead = at.x + sign(@lean) * 4
  has_room = margin < ahead < sea_width - margin and ice.is_open(across_at(ahead))
  slack = smoothstep(50, 700, F32(spare_air(diver, ice)))
  vec2(if has_room { @lean * slack * smoothstep(-6, 30, at.y) } else { 0 }, -1)
}

fn Dive.turn_toward(edit self, course: Vec2, rate: F32) {
  turn = modulo(course.y.atan2(course.x) - @heading + pi, tau) - pi
  @heading = modulo(@heading + clamp(turn * 7, -rate, rate) * tick_seconds, tau)
}

// A stroke that would end inside a floe slides along its underside or its edge.
fn around_ice(from: Spot, to: Spot, ice: Ice) -> Spot {
  if is_water(to, ice) { return to }
  if from.depth >= draft { Spot { ..to, depth: draft } } else { Spot { ..to, x: from.x } }
}
