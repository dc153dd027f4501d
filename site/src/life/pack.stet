// Where the viewer wants the ice to be. Each floe edges toward its place a little at a time, and
// waits whenever the sea refuses the next step for the sake of a bird.
import ../rules/ice { Floe, Ice, lead, narrowest_floe }
import ./colony { Colony }

// In centimeters for each tick.
const sliding_speed = 55

// `placed` is none until the sea has let a new floe in. `waits_for` is the bird that's in its way.
pub data Slab { wanted: Floe, placed: Floe? = none, waits_for: Int? = none }

// All the surface that a slab covers now, or will pass over.
pub fn Slab.sweep(self) -> Floe {
  now = @placed else @wanted
  Floe { left: min(now.left, @wanted.left), right: max(now.right, @wanted.right) }
}

pub fn Slab.is_settled(self) -> Bool { @placed == @wanted }

// The methods here keep the slabs' sweeps a lead apart, from each other and from the sides of the
// sea. `sea_width` is in centimeters, like all lengths in this module.
pub type Pack { pub readonly slabs: List<Slab> = [], sea_width: Int }

pub fn Pack.new(sea_width: Int) -> Pack { Pack { sea_width } }

// The stretch around `x` that a floe could fill. It may be too short for one, or even backward.
fn Pack.room_at(self, x: Int, ignoring: Int? = none) -> (Int, Int) {
  var from = lead, to = @sea_width - lead
  for number, slab in @slabs {
    if number == ignoring { continue }
    taken = slab.sweep()
    if taken.left + taken.right < 2 * x {
      from = max(from, taken.right + lead)
    } else {
      to = min(to, taken.left - lead)
    }
  }

  (from, to)
}

fn Pack.room_for(self, slab: Int) -> (Int, Int) {
  @room_at(@slabs[slab].wanted.left, ignoring: slab)
}

// Starts a floe around `x`, as wide as there's room for, and returns its number.
pub fn Pack.freeze(edit self, x: Int, width: Int) -> Int? {
  (from, to) = @room_at(x)
  if to - from < narrowest_floe { return none }
  size = width.clamp(narrowest_floe, to - from)
  left = (x - size / 2).clamp(from, to - size)
  @slabs.push(Slab { wanted: Floe { left, right: left + size } })
  @slabs.size - 1
}

// The middle of the longest stretch that a new floe could fill, if there's room for one.
pub fn Pack.roomiest_place(self) -> Int? {
  rooms = [@room_at(0)] + @slabs.map(slab => @room_at(slab.sweep().right))
  (from, to) =
    rooms.max_by(((start, end)) => end - start) else panic("the first room is always there")
  if to - from < narrowest_floe { none } else { (from + to) / 2 }
}

pub fn Pack.slide(edit self, slab: Int, left: Int) {
  (from, to) = @room_for(slab)
  size = @slabs[slab].wanted.right - @slabs[slab].wanted.left
  allowed = left.clamp(from, to - size)
  @slabs[slab].wanted = Floe { left: allowed, right: allowed + size }
}

pub fn Pack.slide_all(edit self, distance: Int) {
  for slab in 0..@slabs.size { @slide(slab, @slabs[slab].wanted.left + distance) }
}

// Keeps one edge of a floe at `anchor`, and moves the other toward `x`, on either side of it.
pub fn Pack.stretch(edit self, slab: Int, anchor: Int, x: Int) {
  (from, to) = @room_for(slab)
  size = max((x - anchor).abs(), narrowest_floe)
  (left, right) = if x < anchor { (anchor - size, anchor) } else { (anchor, anchor + size) }
  @slabs[slab].wanted = Floe {
    left: left.clamp(from, to - narrowest_floe),
    right: right.clamp(from + narrowest_floe, to),
  }
}

pub fn Pack.melt(edit self, edit colony: Colony) {
  if colony.place_ice(Ice()) is none { @slabs.clear() }
}

// The stretches where birds shouldn't start a dive, since ice is on its way.
pub fn Pack.closing(self) -> List<Floe> {
  @slabs.filter(slab => not slab.is_settled()).map(slab => slab.sweep())
}

pub fn Pack.step(edit self, edit colony: Colony) {
  for slab in 0..@slabs.size { @advance(slab, edit colony) }
}

fn Pack.advance(edit self, number: Int, edit colony: Colony) {
  slab = copy @slabs[number]
  @slabs[number].waits_for = none
  if slab.is_settled() { return }

  @slabs[number].placed = toward(slab.placed else slab.wanted, slab.wanted)
  proposed =
    Ice.from_floes(@slabs.filter_map(each => each.placed)) else panic("sweeps are kept apart")
  if colony.place_ice(proposed) is some(bird) { @slabs[number] = Slab { ..slab, waits_for: bird } }
}

fn toward(now: Floe, wanted: Floe) -> Floe {
  Floe {
    left: now.left + (wanted.left - now.left).clamp(-sliding_speed, sliding_speed),
    right: now.right + (wanted.right - now.right).clamp(-sliding_speed, sliding_speed),
  }
}
