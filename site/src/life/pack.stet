// Where the viewer wants the ice to be. Each floe edges toward its place a little at a time, and
// waits whenever the sea refuses the next step for the sake of a bird, or another floe is in its
// way.
import ../rules/ice { Across, Floe, Ice, lead, narrowest_floe, widest_sea }
import ./colony { Colony }

part progress

// In centimeters for each tick.
const sliding_speed = 55

// `placed` is none until the sea has let a new floe in. `waits_for` is the bird that's in its way.
pub data Slab { wanted: Floe, placed: Floe? = none, waits_for: Int? = none }

// All the surface that a slab covers now, or will pass over.
pub fn Slab.sweep(self) -> Floe {
  now = @placed else @wanted
  Floe { left: min(now.left, @wanted.left), right: max(now.right, @wanted.right) }
}

pub fn Slab.is_settled(self) -> Bool { @placed == @wanted }

// Where the floe would be after its next step. A new one is put straight in its place.
fn Slab.next(self) -> Floe { toward(@placed else @wanted, @wanted) }

// Floes never pass each other, so the one that's wanted farther left has to stay on the left.
fn Slab.is_blocked_by(self, other: Slab) -> Bool {
  there = other.placed else return false
  (other.wanted.left < @wanted.left and @next().left < there.right + lead)
    or (other.wanted.left > @wanted.left and @next().right + lead > there.left)
}

// `melted` has the floes of the latest melt, each where it was wanted, for as long as they can be
// brought back. `sea_width` is in centimeters, like all lengths in this module.
pub type Pack {
  pub readonly slabs: List<Slab> = [],
  pub readonly melted: List<Floe> = [],
  sea_width: Across,
}
  // The floes are a lead apart, from each other and from the sides of the sea, both where they are
  // and where they're wanted. They're in the same order in both, so that they can all get there.
  claim every slab in @slabs {
    lead <= slab.sweep().left and slab.sweep().right + lead <= @sea_width
  }
  claim are_kept_apart(@slabs)
  // Melted floes have the sea to themselves, and are still a lead apart, so they all fit back in.
  claim @slabs.is_empty() or @melted.is_empty()
  claim every floe in @melted { lead <= floe.left and floe.right + lead <= @sea_width }
  claim every i, one in @melted {
    every j, other in @melted { i == j or is_clear_of(one, other) }
  }
  // Neither time nor an arrow key does anything to them.
  claim every method except [freeze, freeze_along, melt, bring_back] { @melted == old @melted }

spec fn is_clear_of(a: Floe, b: Floe) -> Bool {
  a.right + lead <= b.left or b.right + lead <= a.left
}

spec fn is_left_of(a: Slab, b: Slab) -> Bool {
  a.wanted.right + lead <= b.wanted.left
    and if a.placed is some(one) and b.placed is some(other) { one.right + lead <= other.left }
}

spec fn are_kept_apart(slabs: [Slab]) -> Bool {
  every i, one in slabs {
    every j, other in slabs { i == j or is_left_of(one, other) or is_left_of(other, one) }
  }
}

pub fn Pack.new(sea_width: Across) -> Pack { Pack { sea_width } }

// The stretch around `x` that a new floe could fill. It may be too short for one, or even backward.
fn Pack.room_at(self, x: Int) -> (Int, Int) {
  claim lead <= result.0 and result.1 + lead <= @sea_width
  claim every slab in @slabs {
    slab.sweep().right + lead <= result.0 or result.1 + lead <= slab.sweep().left
  }

  var from = lead, to = @sea_width - lead
  for slab in @slabs {
    taken = slab.sweep()
    if taken.left + taken.right < 2 * x {
      from = max(from, taken.right + lead)
    } else {
      to = min(to, taken.left - lead)
    }
  }

  (from, to)
}

// The stretch between the places where a floe's neighbors are wanted.
fn Pack.room_for(self, number: Int) -> (Int, Int) {
  spec own = @slabs[number].wanted
  claim lead <= result.0 <= own.left and own.right <= result.1 <= @sea_width - lead
  claim every slab in @slabs {
    slab.wanted.left >= own.left or slab.wanted.right + lead <= result.0
  }

  claim every slab in @slabs {
    slab.wanted.left <= own.left or result.1 + lead <= slab.wanted.left
  }

  claim result.0 == lead or any slab in @slabs { slab.wanted.right + lead == result.0 }
  claim result.1 + lead == @sea_width or any slab in @slabs { result.1 + lead == slab.wanted.left }

  @room_beside(number, slab => slab.wanted)
}

// A floe that's dragged also keeps off the water that its neighbors have still to pass over, unless
// it has already been sent there after one of them.
fn Pack.room_to_drag(self, number: Int) -> (Int, Int) {
  spec own = @slabs[number].wanted
  claim lead <= result.0 <= own.left and own.right <= result.1 <= @sea_width - lead
  claim every slab in @slabs {
    slab.wanted.left >= own.left or slab.wanted.right + lead <= result.0
  }

  claim every slab in @slabs {
    slab.wanted.left <= own.left or result.1 + lead <= slab.wanted.left
  }

  claim every slab in @slabs {
    path = slab.sweep()
    if is_clear_of(own, path) {
      path.right + lead <= result.0 or result.1 + lead <= path.left
    }
  }

  (from, to) = @room_beside(number, slab => slab.sweep())
  (min(from, @slabs[number].wanted.left), max(to, @slabs[number].wanted.right))
}

// `taken` gives the water that a neighbor keeps for itself.
fn Pack.room_beside(self, number: Int, taken: fn(Slab) -> Floe) -> (Int, Int) {
  left = @slabs[number].wanted.left
  var from = lead, to = @sea_width - lead
  for slab in @slabs {
    if slab.wanted.left < left { from = max(from, taken(slab).right + lead) }
    if slab.wanted.left > left { to = min(to, taken(slab).left - lead) }
  }

  (from, to)
}

// Starts a floe around `x`, as wide as there's room for, and returns its number. Any melted ice is
// then forgotten.
pub fn Pack.freeze(edit self, x: Int, width: Int) -> Int? {
  claim if result is none { identical(self, old self) } else { @melted.is_empty() }

  (from, to) = @room_at(x)
  if to - from < narrowest_floe { return none }
  size = width.clamp(narrowest_floe, to - from)
  left = (x - size / 2).clamp(from, to - size)
  @slabs.push(Slab { wanted: Floe { left, right: left + size } })
  @melted.clear()
  @slabs.size - 1
}

// Freezes the water that a drag went along, as far as the next floe. Returns the new floe's number.
pub fn Pack.freeze_along(edit self, start: Across, end: Across) -> Int? {
  claim match result {
    none => identical(self, old self)
    some(number) => {
      floe = @slabs[number].wanted
      @slabs == old @slabs + [Slab { wanted: floe }]
        and floe.left < max(start, end)
        and min(start, end) < floe.right
        and every slab in old @slabs { is_clear_of(floe, slab.sweep()) }
    }
  }

  // A drag that starts in the path of a floe counts from where it leaves that path.
  path = @closing().first_where(sweep => sweep.covers(start))
  x = path.map(sweep => if end < start { sweep.left } else { sweep.right }) else start
  (from, to) = @room_at(x)
  (low, high) = (min(start, end), max(start, end))
  if min(high, to) <= max(low, from) { return none }
  number = try @freeze(x, narrowest_floe)
  @stretch(number, start, end)
  number
}

// The middle of the longest stretch that a new floe could fill, if there's room for one.
pub fn Pack.roomiest_place(self) -> Int? {
  rooms = [@room_at(0)] + @slabs.map(slab => @room_at(slab.sweep().right))
  (from, to) =
    rooms.max_by(((start, end)) => end - start) else panic("the first room is always there")
  if to - from < narrowest_floe { none } else { (from + to) / 2 }
}

pub fn Pack.slide(edit self, slab: Int, left: Int) {
  claim @slabs.size == old @slabs.size
  claim every number, other in @slabs { number == slab or other == (old @slabs)[number] }

  @slabs[slab].wanted = slid(@slabs[slab].wanted, left, @room_to_drag(slab))
}

// The floe with its left end as near to `left` as the room allows.
fn slid(floe: Floe, left: Int, room: (Int, Int)) -> Floe {
  size = floe.right - floe.left
  allowed = left.clamp(room.0, room.1 - size)
  Floe { left: allowed, right: allowed + size }
}

// The floe in front is sent first, so that each of the others knows where the one ahead will stop.
pub fn Pack.slide_all(edit self, distance: Int) {
  claim @slabs.size == old @slabs.size
  claim every number, slab in @slabs {
    is_sent((old @slabs)[number], slab, distance, @slabs, @sea_width)
  }

  spec before = @slabs
  order = @front_first(distance)
  for done, number in order {
    invariant every k in done..order.size { @slabs[order[k]] == before[order[k]] }
    invariant every k in 0..done {
      is_sent(before[order[k]], @slabs[order[k]], distance, @slabs, @sea_width)
    }

    floe = @slabs[number].wanted
    @slabs[number].wanted = slid(floe, floe.left + distance, @room_for(number))
  }
}

// The floes' numbers, starting from the side that they're being sent toward.
fn Pack.front_first(self, distance: Int) -> List<Int> {
  claim result.size == @slabs.size
  claim every number in result { 0 <= number < @slabs.size }
  claim every number in 0..@slabs.size { result.has(number) }
  claim every later in 0..result.size {
    every earlier in 0..later {
      (ahead, behind) = (@slabs[result[earlier]].wanted, @slabs[result[later]].wanted)
      if distance < 0 { ahead.left < behind.left } else { ahead.left > behind.left }
    }
  }

  lefts = @slabs.map(slab => slab.wanted.left)
  List
    .filled_by(lefts.size, number => number)
    .sorted_by(number => if distance < 0 { lefts[number] } else { -lefts[number] })
}

// A floe is sent the whole distance, at its own width. It only stops short at a lead from the side,
// or from where the floe ahead of it stops.
spec fn is_sent(before: Slab, after: Slab, distance: Int, slabs: [Slab], sea_width: Int) -> Bool {
  (moved, floe) = (after.wanted.left - before.wanted.left, after.wanted)
  is_stopped = if distance < 0 {
    floe.left == lead or any other in slabs { other.wanted.right + lead == floe.left }
  } else {
    floe.right + lead == sea_width or any other in slabs { floe.right + lead == other.wanted.left }
  }

  after.placed == before.placed
    and floe.right - before.wanted.right == moved
    and min(distance, 0) <= moved <= max(distance, 0)
    and (moved == distance or is_stopped)
}

// Keeps one edge of a floe at `anchor`, and moves the other toward `x`, on either side of it.
pub fn Pack.stretch(edit self, slab: Int, anchor: Int, x: Int) {
  claim @slabs.size == old @slabs.size
  claim every number, other in @slabs { number == slab or other == (old @slabs)[number] }

  (from, to) = @room_to_drag(slab)
  size = max((x - anchor).abs(), narrowest_floe)
  (left, right) = if x < anchor { (anchor - size, anchor) } else { (anchor, anchor + size) }
  @slabs[slab].wanted = Floe {
    left: left.clamp(from, to - narrowest_floe),
    right: right.clamp(from + narrowest_floe, to),
  }
}

// One end of a floe. `floe` and `sweep` are as they were when it was picked up.
pub data End { floe: Floe, sweep: Floe, is_right: Bool }

// Moves that end toward `x`. A floe that was on its way stops early. It only slides on to make way
// for one that was sent after it, or to have room at the end that's pulled.
pub fn Pack.pull(edit self, slab: Int, end: End, x: Int) {
  claim @slabs.size == old @slabs.size
  claim every number, other in @slabs { number == slab or other == (old @slabs)[number] }
  claim if (if end.is_right { x >= end.floe.right } else { x <= end.floe.left }) {
    @slabs[slab].wanted.width() >= min(end.floe.width(), (old @slabs)[slab].wanted.width())
  }

  (from, to) = @room_for(slab)
  size = min(end.floe.width(), to - from)
  growth = if end.is_right { x - end.floe.right } else { end.floe.left - x }
  stop = if end.is_right {
    min(end.floe.left, max(to - size - growth, end.sweep.left))
  } else {
    max(end.floe.left, min(from + growth, end.sweep.right - size))
  }

  left = stop.clamp(from, to - size)
  @slabs[slab].wanted = Floe { left, right: left + size }
  if end.is_right {
    @stretch(slab, left, left + size + growth)
  } else {
    @stretch(slab, left + size, left - growth)
  }
}

pub fn Pack.melt(edit self, edit colony: Colony) {
  claim @slabs.is_empty() and colony.sea.ice.floes.is_empty()

  if colony.place_ice(Ice()) is not none { return }
  @melted = @slabs.map(slab => slab.wanted)
  @slabs.clear()
}

// The floes come back as new ones, which the next step puts straight in their places.
pub fn Pack.bring_back(edit self) {
  proved require @slabs.is_empty()

  @slabs = @melted.map(floe => Slab { wanted: floe })
  @melted.clear()
}

// The stretches where birds shouldn't start a dive, since ice is on its way.
pub fn Pack.closing(self) -> List<Floe> {
  @slabs.filter(slab => not slab.is_settled()).map(slab => slab.sweep())
}

pub fn Pack.step(edit self, edit colony: Colony) {
  claim never panics
  claim terminates
  claim @slabs.size == old @slabs.size
  claim every number, slab in @slabs { has_advanced((old @slabs)[number], slab, @slabs, colony) }
  claim if old colony.sea.ice.floes == old @placed_floes() {
    colony.sea.ice.floes == @placed_floes()
  }

  spec before = @slabs
  @slabs = @slabs.map(slab => Slab { ..slab, waits_for: none })

  // A floe takes its step as soon as the one ahead has made room, so that a row moves as one.
  var to_move = @slabs.map(slab => not slab.is_settled())
  while @first_with_room(to_move) is some(number) {
    invariant colony.sea.divers == old colony.sea.divers and is_partway(before, @slabs, to_move)
    invariant every slab in @slabs {
      if slab.waits_for is some(bird) {
        0 <= bird < colony.sea.divers.size and colony.sea.divers[bird].spot.depth > 0
      }
    }

    invariant if old colony.sea.ice.floes == old @placed_floes() {
      colony.sea.ice.floes == @placed_floes()
    }

    decreases to_move.count(it => it)

    to_move[number] = false
    @advance(number, edit colony)
  }

  prove every number in 0..@slabs.size {
    if to_move[number] { is_held_up(@slabs[number], @slabs) }
  } by {
    ahead = @slabs.find_where(other => @slabs[number].is_blocked_by(other))
    if ahead is some(other) and @slabs[number].placed is not none {
      jam_has_a_bird(before, @slabs, to_move, number, other)
    }
  }
}

fn Pack.first_with_room(self, to_move: [Bool]) -> Int? {
  for number, slab in @slabs {
    if to_move[number] and not @slabs.any(other => slab.is_blocked_by(other)) { return number }
  }

  none
}

fn Pack.advance(edit self, number: Int, edit colony: Colony) {
  proved require 0 <= number < @slabs.size
  proved require every other in @slabs { not @slabs[number].is_blocked_by(other) }

  slab = copy @slabs[number]
  @slabs[number].placed = slab.next()
  proposed = Ice.from_floes(@placed_floes()) else panic("floes are kept apart")
  if colony.place_ice(proposed) is some(bird) { @slabs[number] = Slab { ..slab, waits_for: bird } }
}

fn Pack.placed_floes(self) -> List<Floe> {
  claim result == @slabs.filter_map(slab => slab.placed)
  claim every i in 0..result.size {
    every j in 0..i { is_clear_of(result[i], result[j]) }
  }

  var floes = List<Floe>()
  for slab in @slabs {
    if slab.placed is some(floe) { floes.push(floe) }
  }

  floes
}

fn toward(now: Floe, wanted: Floe) -> Floe {
  Floe {
    left: now.left + (wanted.left - now.left).clamp(-sliding_speed, sliding_speed),
    right: now.right + (wanted.right - now.right).clamp(-sliding_speed, sliding_speed),
  }
}
