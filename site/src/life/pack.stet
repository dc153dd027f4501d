// Where the viewer wants the ice to be. Each floe edges toward its place a little at a time, and
// waits whenever the sea refuses the next step for the sake of a bird.
import ../rules/ice { Across, Floe, Ice, lead, narrowest_floe }
import ./colony { Colony }

// In centimeters for each tick.
const sliding_speed = 55

// `placed` is none until the sea has let a new floe in. `waits_for` is the bird that's in its way.
pub data Slab { wanted: Floe, placed: Floe? = none, waits_for: Int? = none }

// All the surface that a slab covers now, or will pass over.
pub fn Slab.sweep(self) -> Floe {
  now = @placed else @wanted
  Floe { left: min(now.left, @wanted.left), right: max(now.right, @wanted.right) }
}

pub fn Slab.is_settled(self) -> Bool { @placed == @wanted }

// `sea_width` is in centimeters, like all lengths in this module.
pub type Pack { pub readonly slabs: List<Slab> = [], sea_width: Across }
  // The sweeps are a lead apart, from each other and from the sides of the sea. So wherever each
  // floe has got to on its way, they make a layout that the rules allow.
  claim every slab in @slabs {
    lead <= slab.sweep().left and slab.sweep().right + lead <= @sea_width
  }
  claim are_kept_apart(@slabs)

spec fn is_clear_of(a: Floe, b: Floe) -> Bool {
  a.right + lead <= b.left or b.right + lead <= a.left
}

spec fn are_kept_apart(slabs: [Slab]) -> Bool {
  every i, one in slabs {
    every j, other in slabs { i == j or is_clear_of(one.sweep(), other.sweep()) }
  }
}

pub fn Pack.new(sea_width: Across) -> Pack { Pack { sea_width } }

// The stretch around `x` that a floe could fill. It may be too short for one, or even backward.
fn Pack.room_at(self, x: Int, ignoring: Int? = none) -> (Int, Int) {
  claim lead <= result.0 and result.1 + lead <= @sea_width
  claim every number, slab in @slabs {
    number == ignoring
      or slab.sweep().right + lead <= result.0
      or result.1 + lead <= slab.sweep().left
  }

  claim if ignoring is some(own) and 0 <= own < @slabs.size and x == @slabs[own].wanted.left {
    result.0 <= @slabs[own].sweep().left and @slabs[own].sweep().right <= result.1
  }

  var from = lead, to = @sea_width - lead
  for number, slab in @slabs {
    if number == ignoring { continue }
    taken = slab.sweep()
    if taken.left + taken.right < 2 * x {
      from = max(from, taken.right + lead)
    } else {
      to = min(to, taken.left - lead)
    }
  }

  (from, to)
}

fn Pack.room_for(self, slab: Int) -> (Int, Int) {
  @room_at(@slabs[slab].wanted.left, ignoring: slab)
}

// Starts a floe around `x`, as wide as there's room for, and returns its number.
pub fn Pack.freeze(edit self, x: Int, width: Int) -> Int? {
  (from, to) = @room_at(x)
  if to - from < narrowest_floe { return none }
  size = width.clamp(narrowest_floe, to - from)
  left = (x - size / 2).clamp(from, to - size)
  @slabs.push(Slab { wanted: Floe { left, right: left + size } })
  @slabs.size - 1
}

// The middle of the longest stretch that a new floe could fill, if there's room for one.
pub fn Pack.roomiest_place(self) -> Int? {
  rooms = [@room_at(0)] + @slabs.map(slab => @room_at(slab.sweep().right))
  (from, to) =
    rooms.max_by(((start, end)) => end - start) else panic("the first room is always there")
  if to - from < narrowest_floe { none } else { (from + to) / 2 }
}

pub fn Pack.slide(edit self, slab: Int, left: Int) {
  (from, to) = @room_for(slab)
  size = @slabs[slab].wanted.right - @slabs[slab].wanted.left
  allowed = left.clamp(from, to - size)
  @slabs[slab].wanted = Floe { left: allowed, right: allowed + size }
}

pub fn Pack.slide_all(edit self, distance: Int) {
  claim @slabs.size == old @slabs.size
  claim every number, slab in @slabs {
    is_sent((old @slabs)[number], slab, distance, @slabs, @sea_width)
  }

  for slab in 0..@slabs.size { @slide(slab, @slabs[slab].wanted.left + distance) }
}

// A floe is sent the whole distance, at its own width. It only stops short at a lead from the side,
// or from where the floe ahead of it stops.
spec fn is_sent(before: Slab, after: Slab, distance: Int, slabs: [Slab], sea_width: Int) -> Bool {
  (moved, floe) = (after.wanted.left - before.wanted.left, after.wanted)
  is_stopped = if distance < 0 {
    floe.left == lead or any other in slabs { other.wanted.right + lead == floe.left }
  } else {
    floe.right + lead == sea_width or any other in slabs { floe.right + lead == other.wanted.left }
  }

  after.placed == before.placed
    and floe.right - before.wanted.right == moved
    and min(distance, 0) <= moved <= max(distance, 0)
    and (moved == distance or is_stopped)
}

// Keeps one edge of a floe at `anchor`, and moves the other toward `x`, on either side of it.
pub fn Pack.stretch(edit self, slab: Int, anchor: Int, x: Int) {
  (from, to) = @room_for(slab)
  size = max((x - anchor).abs(), narrowest_floe)
  (left, right) = if x < anchor { (anchor - size, anchor) } else { (anchor, anchor + size) }
  @slabs[slab].wanted = Floe {
    left: left.clamp(from, to - narrowest_floe),
    right: right.clamp(from + narrowest_floe, to),
  }
}

pub fn Pack.melt(edit self, edit colony: Colony) {
  claim @slabs.is_empty() and colony.sea.ice.floes.is_empty()

  if colony.place_ice(Ice()) is none { @slabs.clear() }
}

// The stretches where birds shouldn't start a dive, since ice is on its way.
pub fn Pack.closing(self) -> List<Floe> {
  @slabs.filter(slab => not slab.is_settled()).map(slab => slab.sweep())
}

pub fn Pack.step(edit self, edit colony: Colony) {
  claim never panics
  claim @slabs.size == old @slabs.size
  claim every number, slab in @slabs { has_advanced((old @slabs)[number], slab, colony) }
  claim if old colony.sea.ice.floes == old @placed_floes() {
    colony.sea.ice.floes == @placed_floes()
  }

  for slab in 0..@slabs.size { @advance(slab, edit colony) }
}

fn Pack.advance(edit self, number: Int, edit colony: Colony) {
  slab = copy @slabs[number]
  @slabs[number].waits_for = none
  if slab.is_settled() { return }

  @slabs[number].placed = toward(slab.placed else slab.wanted, slab.wanted)
  proposed = Ice.from_floes(@placed_floes()) else panic("sweeps are kept apart")
  if colony.place_ice(proposed) is some(bird) { @slabs[number] = Slab { ..slab, waits_for: bird } }
}

// A floe that isn't in its place gets nearer to it, unless it's waiting for a bird under water.
pub spec fn has_advanced(before: Slab, after: Slab, colony: Colony) -> Bool {
  after.wanted == before.wanted and match after.waits_for {
    some(bird) => after.placed == before.placed
      and 0 <= bird < colony.sea.divers.size
      and colony.sea.divers[bird].spot.depth > 0
    none => way_to_go(after) <= max(way_to_go(before) - 1, 0)
  }
}

// How far a slab's edges are from where they're wanted. A new one is put straight there.
spec fn way_to_go(slab: Slab) -> Int {
  now = slab.placed else return 1
  (slab.wanted.left - now.left).abs() + (slab.wanted.right - now.right).abs()
}

fn Pack.placed_floes(self) -> List<Floe> {
  claim result == @slabs.filter_map(slab => slab.placed)
  claim every i in 0..result.size {
    every j in 0..i { is_clear_of(result[i], result[j]) }
  }

  var floes = List<Floe>()
  for slab in @slabs {
    if slab.placed is some(floe) { floes.push(floe) }
  }

  floes
}

fn toward(now: Floe, wanted: Floe) -> Floe {
  Floe {
    left: now.left + (wanted.left - now.left).clamp(-sliding_speed, sliding_speed),
    right: now.right + (wanted.right - now.right).clamp(-sliding_speed, sliding_speed),
  }
}
