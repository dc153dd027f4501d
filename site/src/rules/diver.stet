// One bird's breath. The bird may wish to swim or fly anywhere, and these rules decide what it
// does.
import ./ice { Across, Ice, draft }

part history

pub const deepest = 9000
pub const highest = 2400
pub const full_lungs = 24_000

// The air that a bird gets back for each tick that it rests.
pub const breath = 30

// The farthest that a bird can swim in one tick, that it can fly, and that it can paddle or walk.
pub const longest_stroke = 40
pub const longest_flap = 40
const longest_paddle = 10
const homeward_stroke = 18

pub type Depth = Int where 0 <= it <= deepest
pub type Height = Int where 0 <= it <= highest
pub type Air = Int where 0 <= it <= full_lungs

pub data Spot { x: Across, depth: Depth }

// A place in the air, or with a height of 0 on the surface.
pub data Aloft { x: Across, height: Height }

// `price` is the air that a centimeter costs. A bird has to fight its own buoyancy on the way down,
// and is carried by it on the way back.
pub table Effort | price: Int {
  descending     | 2
  chasing        | 3
  returning      | 1
}

// What a bird would like to do with one tick.
pub type Wish = rest(at: Across) | swim(to: Spot, effort: Effort) | fly(to: Aloft)

// Where the air has gone since the start of the latest dive.
pub data Spending { descending: Air = 0, chasing: Air = 0, returning: Air = 0 }

pub fn Spending.total(self) -> Int { @descending + @chasing + @returning }

// Distance across and distance down are added, so that every route that makes no detour has the
// same price, however it curves.
pub fn distance(from: Spot, to: Spot) -> Int {
  (to.x - from.x).abs() + (to.depth - from.depth).abs()
}

// The air that it takes to come up from this spot, by way of the nearest open water.
pub fn air_to_return(from: Spot, ice: Ice) -> Int {
  claim every gap: Across {
    if ice.is_open(gap) { result <= (gap - from.x).abs() + from.depth }
  }

  claim any gap: Across {
    ice.is_open(gap) and result == (gap - from.x).abs() + from.depth
  }

  distance(from, Spot { x: ice.nearest_opening(from.x), depth: 0 }) * Effort.returning.price
}

// Whether there is water at this spot, and not ice.
pub fn is_water(spot: Spot, ice: Ice) -> Bool { spot.depth >= draft or ice.is_open(spot.x) }

// A bird whose depth is 0 is breathing. It's afloat or standing on a floe, unless it has a
// `height`, and then it's flying or at its burrow. `effort` and `spending` describe its latest
// dive.
pub type Diver {
  pub readonly spot: Spot,
  pub readonly height: Height = 0,
  pub readonly air: Air,
  pub readonly effort: Effort = :returning,
  pub readonly spending: Spending = Spending {},
}
  // Under water, every unit of air is either still in the lungs or has been paid for a stroke.
  claim if @spot.depth > 0 { @air + @spending.total() == full_lungs }
  claim @spot.depth == 0 or @height == 0

pub fn Diver.afloat(x: Across, air: Air) -> Diver { Diver { spot: Spot { x, depth: 0 }, air } }

pub fn Diver.is_under(self) -> Bool { @spot.depth > 0 }

pub fn Diver.is_flying(self) -> Bool { @height > 0 }

pub fn Diver.is_resting(self) -> Bool { not @is_under() and not @is_flying() }

// Whether the bird is breathing, or else is clear of the ice and can afford the way back.
pub fn Diver.is_safe(self, ice: Ice) -> Bool {
  not @is_under() or (is_water(@spot, ice) and air_to_return(@spot, ice) <= @air)
}

pub fn Diver.can_dive(self, ice: Ice) -> Bool {
  @is_resting() and @air == full_lungs and ice.is_open(@spot.x)
}

// Whether the bird could make this stroke, and still be safe at the end of it.
fn Diver.can_afford(self, to: Spot, effort: Effort, ice: Ice) -> Bool {
  length = distance(@spot, to)
  1 <= length <= longest_stroke
    and is_water(to, ice)
    and length * effort.price + air_to_return(to, ice) <= @air
}

// A flight may start from a floe, but it only comes down in open water.
fn Diver.can_fly(self, to: Aloft, ice: Ice) -> Bool {
  (to.x - @spot.x).abs() + (to.height - @height).abs() <= longest_flap
    and (to.height > 0 or (@is_flying() and ice.is_open(to.x)))
}

// Spends one tick. A wish that the bird can't afford turns it back, for the rest of the dive.
pub fn Diver.act(edit self, wish: Wish, ice: Ice) {
  proved require @is_safe(ice)
  claim @is_safe(ice)
  claim follows(old self, self, ice)
  claim is_heeded(wish, old self, self, ice)

  if @is_under() { @act_below(wish, ice) } else { @act_above(wish, ice) }
}

// A bird gets what it wishes for whenever it can, so a rested bird may dive, and a diver isn't
// turned back while it can afford to go on. Otherwise a diver turns back, and any other stays put.
pub spec fn is_heeded(wish: Wish, before: Diver, after: Diver, ice: Ice) -> Bool {
  is_under = before.spot.depth > 0
  stays_put = after.spot == before.spot and after.height == before.height
  match wish {
    :rest(x) => if is_under {
      is_sent_home(before, after, ice)
    } else if before.height > 0 {
      stays_put
    } else {
      way_left = max((x - before.spot.x).abs() - longest_paddle, 0)
      after.spot.depth == 0 and after.height == 0 and (x - after.spot.x).abs() == way_left
    }
    :swim(to, wanted) => {
      effort = if is_under and before.effort == :returning { Effort.returning } else { wanted }
      can_start = before.height == 0
        and before.air == full_lungs
        and ice.is_open(before.spot.x)
        and to.depth > 0
      if (is_under or can_start) and is_within_means(before, to, effort, ice) {
        after.spot == to and after.effort == effort
      } else if is_under {
        is_sent_home(before, after, ice)
      } else {
        stays_put
      }
    }
    :fly(to) => {
      length = (to.x - before.spot.x).abs() + (to.height - before.height).abs()
      is_landing = before.height > 0 and ice.is_open(to.x)
      if is_under {
        is_sent_home(before, after, ice)
      } else if length <= longest_flap and (to.height > 0 or is_landing) {
        after.spot.x == to.x and after.spot.depth == 0 and after.height == to.height
      } else {
        stays_put
      }
    }
  }
}

// A diver that the rules overrule is really moved nearer to open water, and not just said to be.
spec fn is_sent_home(before: Diver, after: Diver, ice: Ice) -> Bool {
  after.effort == :returning and air_to_return(after.spot, ice) < air_to_return(before.spot, ice)
}

// This is worked out apart from `can_afford`, so that a slip there can't hide a needless refusal.
spec fn is_within_means(diver: Diver, to: Spot, effort: Effort, ice: Ice) -> Bool {
  length = (to.x - diver.spot.x).abs() + (to.depth - diver.spot.depth).abs()
  has_way_back = any gap: Across {
    ice.is_open(gap) and length * effort.price + (gap - to.x).abs() + to.depth <= diver.air
  }

  1 <= length <= longest_stroke and (to.depth >= draft or ice.is_open(to.x)) and has_way_back
}

// What one tick may do to a bird, whatever it wished for. Like `is_within_means`, it calls none of
// the helpers that move a bird.
pub spec fn follows(before: Diver, after: Diver, ice: Ice) -> Bool {
  length = (after.spot.x - before.spot.x).abs() + (after.spot.depth - before.spot.depth).abs()
  cost = length * after.effort.price
  is_paid_for = 1 <= length <= longest_stroke and after.air == before.air - cost
  if before.spot.depth > 0 {
    is_paid_for
      and is_booked(cost, after.effort, before.spending, after.spending)
      and (before.effort != :returning or after.effort == :returning)
      and (after.spot.depth > 0 or ice.is_open(after.spot.x))
      and after.height == 0
  } else if after.spot.depth > 0 {
    is_paid_for
      and is_booked(cost, after.effort, Spending {}, after.spending)
      and before.air == full_lungs
      and ice.is_open(before.spot.x)
      and before.height == 0
  } else {
    after.air == min(before.air + breath, full_lungs)
      and if before.height + after.height == 0 {
        length <= longest_paddle
      } else {
        length + (after.height - before.height).abs() <= longest_flap
          and (after.height > 0 or ice.is_open(after.spot.x))
      }
  }
}

// A stroke's cost is added to the kind of swimming that it was, and to no other.
spec fn is_booked(cost: Int, effort: Effort, before: Spending, after: Spending) -> Bool {
  after.descending == before.descending + (if effort == :descending { cost } else { 0 })
    and after.chasing == before.chasing + (if effort == :chasing { cost } else { 0 })
    and after.returning == before.returning + (if effort == :returning { cost } else { 0 })
}

fn Diver.act_above(edit self, wish: Wish, ice: Ice) {
  proved require not @is_under()

  if wish is :swim(to, effort)
      and to.depth > 0
      and @can_dive(ice)
      and @can_afford(to, effort, ice) {
    @spending = Spending {}
    @stroke(to, effort)
    return
  }

  if wish is :rest(x) and not @is_flying() {
    @spot.x += (x - @spot.x).clamp(-longest_paddle, longest_paddle)
  }

  if wish is :fly(to) and @can_fly(to, ice) { (@spot.x, @height) = (to.x, to.height) }

  @air = min(@air + breath, full_lungs)
}

fn Diver.act_below(edit self, wish: Wish, ice: Ice) {
  proved require @is_under() and @is_safe(ice)

  if wish is :swim(to, wanted) {
    effort = if @effort == :returning { Effort.returning } else { wanted }
    if @can_afford(to, effort, ice) {
      @stroke(to, effort)
      return
    }
  }

  @stroke(homeward(@spot, ice), :returning)
}

// The next spot on the plainest way back, which is out from under the ice and then straight up.
fn homeward(from: Spot, ice: Ice) -> Spot {
  across = (ice.nearest_opening(from.x) - from.x).clamp(-homeward_stroke, homeward_stroke)
  rise = if across == 0 { min(from.depth, homeward_stroke) } else { 0 }
  Spot { x: from.x + across, depth: from.depth - rise }
}

fn Diver.stroke(edit self, to: Spot, effort: Effort) {
  proved require distance(@spot, to) * effort.price <= @air
  proved require @air + @spending.total() == full_lungs and not @is_flying()

  cost = distance(@spot, to) * effort.price
  @air -= cost
  match effort {
    :descending => @spending.descending += cost
    :chasing => @spending.chasing += cost
    :returning => @spending.returning += cost
  }

  (@spot, @effort) = (to, effort)
}
