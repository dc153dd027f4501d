// Decides where each floe is wanted, as the viewer freezes, slides and stretches it. Nothing here
// moves any ice on the sea.
part of pack

// Starts a floe around `x`, as wide as there's room for, and returns its number.
pub fn Pack.freeze(edit self, x: Int, width: Int) -> Int? {
  claim if result is none { identical(self, old self) } else { @melted.is_empty() }

  room = @room_for_new_floe(x)
  if room.width() < narrowest_floe { return none }
  size = width.clamp(narrowest_floe, room.width())
  @add_floe(room.fit(x - size / 2, size))
}

// Freezes the water that a drag went along, as far as the next floe. Returns the new floe's number.
pub fn Pack.freeze_along(edit self, start: Across, end: Across) -> Int? {
  claim match result {
    none => identical(self, old self)
    some(number) => {
      floe = @slabs[number].wanted
      @slabs == old @slabs + [Slab { wanted: floe }]
        and floe.left < max(start, end)
        and min(start, end) < floe.right
        and every slab in old @slabs { is_clear_of(floe, slab.sweep()) }
    }
  }

  // A drag that starts in the path of a floe counts from where it leaves that path.
  path = @closing().first_where(sweep => sweep.covers(start))
  x = path.map(sweep => if end < start { sweep.left } else { sweep.right }) else start
  room = @room_for_new_floe(x)
  is_reached = max(min(start, end), room.left) < min(max(start, end), room.right)
  if not is_reached or room.width() < narrowest_floe { return none }
  @add_floe(room.span(start, end))
}

// Returns the new floe's number. Any melted ice is forgotten.
fn Pack.add_floe(edit self, floe: Floe) -> Int {
  proved require lead <= floe.left and floe.right + lead <= @sea_width
  proved require every slab in @slabs { is_clear_of(floe, slab.sweep()) }
  claim @melted.is_empty()

  @slabs.push(Slab { wanted: floe })
  @melted.clear()
  @slabs.size - 1
}

// The middle of the longest stretch that a new floe could fill, if there's room for one.
pub fn Pack.roomiest_place(self) -> Int? {
  rooms = [@room_for_new_floe(0)] + @slabs.map(slab => @room_for_new_floe(slab.sweep().right))
  widest = rooms.max_by(room => room.width()) else panic("the first room is always there")
  if widest.width() < narrowest_floe { none } else { (widest.left + widest.right) / 2 }
}

pub fn Pack.slide(edit self, slab: Int, left: Int) {
  claim @slabs.size == old @slabs.size
  claim every number, other in @slabs { number == slab or other == (old @slabs)[number] }

  @slabs[slab].wanted = @room_clear_of_paths(slab).fit(left, @slabs[slab].wanted.width())
}

// The floe in front is sent first, so that each of the others knows where the one ahead will stop.
pub fn Pack.slide_all(edit self, distance: Int) {
  claim @slabs.size == old @slabs.size
  claim every number, slab in @slabs {
    is_sent((old @slabs)[number], slab, distance, @slabs, @sea_width)
  }

  spec before = @slabs
  order = @front_first(distance)
  for done, number in order {
    invariant every k in done..order.size { @slabs[order[k]] == before[order[k]] }
    invariant every k in 0..done {
      is_sent(before[order[k]], @slabs[order[k]], distance, @slabs, @sea_width)
    }

    floe = @slabs[number].wanted
    @slabs[number].wanted = @room_once_settled(number).fit(floe.left + distance, floe.width())
  }
}

// The floes' numbers, starting from the side that they're being sent toward.
fn Pack.front_first(self, distance: Int) -> List<Int> {
  claim result.size == @slabs.size
  claim every number in result { 0 <= number < @slabs.size }
  claim every number in 0..@slabs.size { result.has(number) }
  claim every later in 0..result.size {
    every earlier in 0..later {
      (ahead, behind) = (@slabs[result[earlier]].wanted, @slabs[result[later]].wanted)
      if distance < 0 { ahead.left < behind.left } else { ahead.left > behind.left }
    }
  }

  lefts = @slabs.map(slab => slab.wanted.left)
  List
    .filled_by(lefts.size, number => number)
    .sorted_by(number => if distance < 0 { lefts[number] } else { -lefts[number] })
}

// A floe is sent the whole distance, at its own width. It only stops short at a lead from the side,
// or from where the floe ahead of it stops.
spec fn is_sent(before: Slab, after: Slab, distance: Int, slabs: [Slab], sea_width: Int) -> Bool {
  (moved, floe) = (after.wanted.left - before.wanted.left, after.wanted)
  is_stopped = if distance < 0 {
    floe.left == lead or any other in slabs { other.wanted.right + lead == floe.left }
  } else {
    floe.right + lead == sea_width or any other in slabs { floe.right + lead == other.wanted.left }
  }

  after.placed == before.placed
    and floe.right - before.wanted.right == moved
    and min(distance, 0) <= moved <= max(distance, 0)
    and (moved == distance or is_stopped)
}

// Keeps one edge of a floe at `anchor`, and moves the other toward `x`, on either side of it.
pub fn Pack.stretch(edit self, slab: Int, anchor: Int, x: Int) {
  claim @slabs.size == old @slabs.size
  claim every number, other in @slabs { number == slab or other == (old @slabs)[number] }

  @slabs[slab].wanted = @room_clear_of_paths(slab).span(anchor, x)
}

// One end of a floe. `floe` and `sweep` are as they were when it was picked up.
pub data End { floe: Floe, sweep: Floe, is_right: Bool }

// Moves that end toward `x`. A floe that was on its way stops early. It only slides on to make way
// for one that was sent after it, or to have room at the end that's pulled.
pub fn Pack.pull(edit self, slab: Int, end: End, x: Int) {
  claim @slabs.size == old @slabs.size
  claim every number, other in @slabs { number == slab or other == (old @slabs)[number] }
  claim if (if end.is_right { x >= end.floe.right } else { x <= end.floe.left }) {
    @slabs[slab].wanted.width() >= min(end.floe.width(), (old @slabs)[slab].wanted.width())
  }

  // The whole floe is first given a place to stop, and is then stretched from its other end.
  (held, room) = (end.floe, @room_once_settled(slab))
  width = min(held.width(), room.width())
  if end.is_right {
    slide = sliding_on(overrun: x - room.right, still_to_go: held.left - end.sweep.left)
    stopped = room.fit(held.left - slide, width)
    @slabs[slab].wanted = stopped
    @stretch(slab, stopped.left, stopped.right + (x - held.right))
  } else {
    slide = sliding_on(overrun: room.left - x, still_to_go: end.sweep.right - held.right)
    stopped = room.fit(held.left + slide, width)
    @slabs[slab].wanted = stopped
    @stretch(slab, stopped.right, stopped.left - (held.left - x))
  }
}

// How far a floe slides on, away from the end that's pulled. That's just enough to make up for how
// far the pull overruns the room, but no more than it still had to go in that direction.
fn sliding_on(overrun: Int, still_to_go: Int) -> Int { max(min(overrun, still_to_go), 0) }
