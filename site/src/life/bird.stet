// One bird's mind, and what it does between dives: it paddles into place and watches its neighbors.
// A parent also flies its errands.
import math { tau }
import shading { Vec2, clamp, mix, modulo, sign }
import ../rules/diver { Aloft, Diver, Wish }
import ../rules/ice { Ice }
import ../rules/stock { Beakful }
import ./dice { Dice }
import ./dive { Dive }
import ./flight
import ./ledger { brought_home, has_digested }
import ./parent { Parent }
import ./plan { Plan, Success }
import ./units { across_at, margin, meters, tick_seconds }

// In meters a second.
const paddling_speed = 3.4

// `dive` is the one that's under way, or else the latest that it tried to start. `last_catch` is
// where it got the newest fish in its beak. `plan_age` is in seconds. `facing` runs from -1 for
// left to 1 for right, and `wingbeat` is an angle. `parent` is none for a bird that has no chick.
pub type Bird {
  pub readonly plan: Plan,
  pub readonly plan_age: F32 = 0,
  pub dive: Dive,
  pub readonly last_catch: Vec2? = none,
  pub readonly facing: F32 = 1,
  pub readonly wingbeat: F32,
  pub parent: Parent? = none,
  glide: F32 = 0,
  is_curious: Bool = false,
}

pub fn Bird.new(x: F32, sea_width: F32, edit dice: Dice) -> Bird {
  plan = Plan.probe(x, sea_width, edit dice)
  Bird { plan, dive: Dive(x, plan.place, edit dice), wingbeat: dice.between(0, tau) }
}

// The emptier a bird's beak, the likelier it is to care what the others are doing. Some that have
// nothing still go their own way, which is how the colony finds new schools.
table curiosity(fish: Beakful) -> F32 {
  0               => 0.8
  stock.full_beak => 0
  else            => 0.55
}

pub fn Bird.come_up(edit self, x: F32, fish: Beakful, sea_width: F32, edit dice: Dice) {
  // Now and then a bird that didn't fill its beak thinks that it can do better elsewhere.
  is_restless = fish < stock.full_beak and dice.chance(0.2)
  worth_repeating = if is_restless { none } else { @last_catch }
  (@plan, @plan_age) = (Plan.after_dive(worth_repeating, x, sea_width, edit dice), 0)
  (@glide, @is_curious) = (0, dice.chance(curiosity(fish)))
  if edit @parent is some(parent) { parent.come_up() }
}

// Whether the bird is in the air or at its burrow, or is taking off on this tick.
pub fn Bird.is_away(self) -> Bool { @parent is some(parent) and parent.errand.is_away }

pub fn Bird.mind_chick(edit self, fish: Beakful, ice: Ice, sea_width: F32, edit dice: Dice) {
  claim has_digested(old self, self) and brought_home(self) == brought_home(old self)
  claim identical(@last_catch, old @last_catch)

  edit parent = @parent else return
  parent.start_tick(fish, @plan.source is :neighbor(_))
  if parent.errand == :scouting and parent.ticks == 0 {
    (@plan, @plan_age, @is_curious) = (Plan.scouted(ice, sea_width, edit dice), 0, false)
  }
}

// This is none unless the bird is away. Its landing place is found again on every tick, since the
// ice doesn't wait for it.
pub fn Bird.fly(edit self, diver: Diver, ice: Ice, sea_width: F32) -> Wish? {
  parent = try @parent
  goal = match parent.errand {
    :fishing | :deciding => return none
    :flying_home | :feeding => parent.perch()
    :flying_back | :scouting => Aloft {
      x: ice.nearest_opening(across_at(clamp(@plan.place.x, margin, sea_width - margin))),
      height: 0,
    }
  }

  wish = flight.toward(goal, diver, parent.ticks)

  // At the burrow it turns to its chick, which is on its right.
  is_straight_on = goal.x == diver.spot.x and parent.errand != :feeding
  @face(if is_straight_on { @facing } else { F32(goal.x - diver.spot.x) })
  wish
}

// Follows a tick of flight, and returns how many of its fish the bird has just given to its chick.
pub fn Bird.end_flap(edit self, diver: Diver, fish: Beakful) -> Size {
  edit parent = @parent else return 0
  if not diver.is_flying() { parent.land() }
  given = parent.feed_on_arrival(diver, fish)
  if given == fish { @last_catch = none }
  given
}

// A curious bird looks around about every two seconds, until it has found someone to copy.
pub fn Bird.watch(
  edit self,
  x: F32,
  fish: Beakful,
  successes: [Success],
  sea_width: F32,
  edit dice: Dice,
) {
  if not @is_curious or not dice.chance(tick_seconds / 2) { return }
  copied = Plan.copied(x, fish, successes, sea_width, edit dice) else return
  (@plan, @plan_age, @is_curious) = (copied, 0, false)
}

// How far the bird still has to go before it's in a good place to dive, with the sign of the way.
// The deeper its goal, the farther to one side it can start.
fn Bird.way_to_go(self, x: F32, ice: Ice) -> F32 {
  to_opening = meters(ice.nearest_opening(across_at(@plan.place.x))) - x
  is_near = to_opening.abs() < 3 + @plan.place.y * 0.42
  if is_near and ice.is_open(across_at(x)) { 0 } else { to_opening }
}

pub fn Bird.is_ready(self, diver: Diver, ice: Ice) -> Bool {
  is_free = @parent is not some(parent) or parent.errand == :fishing
  is_free and diver.can_dive(ice) and @plan_age > 1.5 and @way_to_go(meters(diver.spot.x), ice) == 0
}

pub fn Bird.plunge(edit self, x: F32, edit dice: Dice) { @dive = Dive(x, @plan.place, edit dice) }

pub fn Bird.note_catch(edit self, at: Vec2) {
  @last_catch = at
  @dive.note_catch()
}

pub fn Bird.forget_catch(edit self) { @last_catch = none }

// `jostle` is the push of the birds on either side, in meters a second.
pub fn Bird.paddle(edit self, x: F32, jostle: F32, ice: Ice, sea_width: F32) -> Wish {
  way = @way_to_go(x, ice)
  wanted = if way != 0 { sign(way) * paddling_speed } else { jostle + push_of_ice(x, ice) }
  @glide = mix(@glide, wanted, tick_seconds * 3)
  if @glide.abs() > 1.2 { @face(@glide) } else { @face(@facing) }
  :rest(across_at(clamp(x + @glide * tick_seconds, margin, sea_width - margin)))
}

// A bird that has nowhere to go keeps a little way off a floe, so that it isn't jostled onto it.
fn push_of_ice(x: F32, ice: Ice) -> F32 {
  from_left: F32 = if ice.is_open(across_at(x - 2)) { 0 } else { 3 }
  from_right: F32 = if ice.is_open(across_at(x + 2)) { 0 } else { 3 }
  from_left - from_right
}

fn Bird.face(edit self, way: F32) {
  @facing = clamp(@facing + (if way < 0 { -9 } else { 9 }) * tick_seconds, -1, 1)
}

// Moves the clocks and the wings on. A bird that is coming back is mostly gliding.
pub fn Bird.pass_time(edit self, diver: Diver) {
  @plan_age += tick_seconds
  beats: F32 = match diver.effort {
    _ if diver.is_flying() => 5
    :descending => 2.4
    :chasing => 3.6
    :returning => 0.9
  }

  @wingbeat = modulo(@wingbeat + beats * tau * tick_seconds, tau)
  across = @dive.heading.cos()
  if diver.is_under() {
    @face(if across.abs() > 0.2 { across } else { @facing })
  }
}
