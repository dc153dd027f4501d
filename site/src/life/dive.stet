// How a bird steers under water. It only makes wishes, which the rules may refuse, so nothing here
// has to be right for the bird to be safe.
import math { pi, tau }
import shading { Vec2, clamp, direction, modulo, sign, sin, smoothstep, vec2 }
import ../rules/diver { Diver, Effort, Spot, Wish, air_to_return, deepest, is_water }
import ../rules/ice { Ice, draft }
import ./dice { Dice }
import ./shoals { Prey }
import ./sides { SideClock }
import ./units { across_at, margin, meters, place_of, spot_at, tick_seconds }

// A bird takes this many seconds to get a grip on one fish before it can strike at another.
const handling_seconds = 0.6

// `heading` is in radians. `caution` is the air that the bird likes to have in hand when it turns,
// which pays for a graceful curve and for a little ice that it didn't expect. `lean` is the slope
// of its way back, and `patience` the seconds that it will search without seeing a fish.
pub type Dive {
  pub readonly heading: F32 = pi / 2,
  goal: Vec2,
  caution: Int,
  lean: F32,
  patience: F32,
  handling: F32 = 0,
  side_clock: SideClock = SideClock(),
}

pub fn Dive.new(from_x: F32, goal: Vec2, edit dice: Dice) -> Dive {
  Dive {
    goal,
    caution: dice.between(1100, 2200).to_int_clamped(),
    lean: sign(goal.x - from_x) * dice.between(0.1, 0.6),
    patience: dice.between(0.3, 1.1),
  }
}

// The air that a bird has beyond what it needs to come back.
fn spare_air(diver: Diver, ice: Ice) -> Int { diver.air - air_to_return(diver.spot, ice) }

pub fn Dive.can_strike(self) -> Bool { @handling <= 0 }

pub fn Dive.note_catch(edit self) { @handling = handling_seconds }

// `prey` is the nearest fish that the bird can see.
pub fn Dive.wish(
  edit self,
  diver: Diver,
  ice: Ice,
  prey: Prey?,
  is_full: Bool,
  sea_width: F32,
) -> Wish {
  effort = if is_full { Effort.returning } else { @choose_effort(diver, ice, prey) }
  @turn_toward(@course(effort, diver, ice, prey, sea_width), turning_rate(effort))
  @run_clocks(effort, prey, meters(diver.spot.x), sea_width)
  :swim(@end_of_stroke(effort, diver, ice, sea_width), effort)
}

fn Dive.run_clocks(edit self, effort: Effort, prey: Prey?, x: F32, sea_width: F32) {
  @handling -= tick_seconds
  if effort == :chasing and prey is none { @patience -= tick_seconds }
  @side_clock.tick(x, sea_width)
}

// Where one tick's swimming takes the bird, as far as the sides and the ice let it.
fn Dive.end_of_stroke(self, effort: Effort, diver: Diver, ice: Ice, sea_width: F32) -> Spot {
  at = place_of(diver.spot)
  ahead = at + direction(@heading) * (speed(effort) * tick_seconds)
  inside = sides.keep_off(at, ahead, spare_air(diver, ice), sea_width)
  to = around_ice(diver.spot, spot_at(inside), ice)

  // A bird that is pressed square against a floe or a side dips a little, since the rules would
  // turn it back for wishing to stay where it is.
  if to == diver.spot { Spot { ..to, depth: min(to.depth + 1, deepest) } } else { to }
}

// In meters a second.
table speed(effort: Effort) -> F32 {
  :descending => 9.5
  :chasing    => 11
  :returning  => 9
}

// In radians a second.
table turning_rate(effort: Effort) -> F32 {
  :descending => 1.8
  :chasing    => 4.6
  :returning  => 3.4
}

fn Dive.choose_effort(self, diver: Diver, ice: Ice, prey: Prey?) -> Effort {
  if not diver.is_under() { return :descending }
  has_given_up = @patience <= 0 or @side_clock.has_run_out()
  if diver.effort == :returning or spare_air(diver, ice) < @caution or has_given_up {
    return :returning
  }

  has_arrived = (place_of(diver.spot) - @goal).length() < 5
  if diver.effort == :chasing or prey is not none or has_arrived { :chasing } else { :descending }
}

fn Dive.course(self, effort: Effort, diver: Diver, ice: Ice, prey: Prey?, sea_width: F32) -> Vec2 {
  at = place_of(diver.spot)
  wanted = match effort {
    :descending => @course_down(at)
    :chasing => @course_after(prey, at)
    :returning => @course_home(diver, ice, sea_width)
  }

  wanted.normalize_or_zero() + sides.push_inward(at.x, sea_width)
}

// A bird starts straight down, which takes it clear of any ice, and then bends toward its goal.
fn Dive.course_down(self, at: Vec2) -> Vec2 {
  to_goal = @goal - at
  bend = smoothstep(1.5, 5, at.y) * (0.45 + smoothstep(30, 4, to_goal.y) * 0.55)
  vec2(to_goal.x * bend + sin(at.y * 0.16 + @lean * 40) * to_goal.y * 0.07, to_goal.y)
}

// With nothing to aim for, a bird levels out and keeps going.
fn Dive.course_after(self, prey: Prey?, at: Vec2) -> Vec2 {
  if prey is some(fish) and @can_strike() { return fish.at + fish.velocity * 0.12 - at }
  direction(@heading) * vec2(1, 0.85) + vec2(@lean * 0.1, 0)
}

fn Dive.course_home(self, diver: Diver, ice: Ice, sea_width: F32) -> Vec2 {
  at = place_of(diver.spot)
  to_opening = meters(ice.nearest_opening(diver.spot.x) - diver.spot.x)
  if to_opening != 0 {
    return vec2(to_opening + sign(to_opening) * 2, meters(draft) + 2 - at.y)
  }

  // In open water it slants off to one side, for as long as it has the air and the room.
  ahead = at.x + sign(@lean) * 4
  has_room = margin < ahead < sea_width - margin and ice.is_open(across_at(ahead))
  slack = smoothstep(50, 700, F32(spare_air(diver, ice)))
  vec2(if has_room { @lean * slack * smoothstep(-6, 30, at.y) } else { 0 }, -1)
}

fn Dive.turn_toward(edit self, course: Vec2, rate: F32) {
  turn = modulo(course.y.atan2(course.x) - @heading + pi, tau) - pi
  @heading = modulo(@heading + clamp(turn * 7, -rate, rate) * tick_seconds, tau)
}

// A stroke that would end inside a floe slides along its underside or its edge.
fn around_ice(from: Spot, to: Spot, ice: Ice) -> Spot {
  if is_water(to, ice) { return to }
  if from.depth >= draft { Spot { ..to, depth: draft } } else { Spot { ..to, x: from.x } }
}
