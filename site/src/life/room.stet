// The stretches of the surface that a floe may be put in, which keep it a lead from the other floes
// and from the sides.
part of pack

// One that's found for a new floe may be too short for it, or even backward.
data Room { left: Int, right: Int }

fn Room.width(self) -> Int { @right - @left }

// A floe of this width, with its left end as near to `left` as the room allows.
fn Room.fit(self, left: Int, width: Int) -> Floe {
  allowed = left.clamp(@left, @right - width)
  Floe { left: allowed, right: allowed + width }
}

// A floe that reaches from `anchor` toward `x`, on either side of it, as far as the room allows.
fn Room.span(self, anchor: Int, x: Int) -> Floe {
  width = max((x - anchor).abs(), narrowest_floe)
  (left, right) = if x < anchor { (anchor - width, anchor) } else { (anchor, anchor + width) }
  Floe {
    left: left.clamp(@left, @right - narrowest_floe),
    right: right.clamp(@left + narrowest_floe, @right),
  }
}

// The water around `x` that no floe covers, or has still to pass over.
fn Pack.room_for_new_floe(self, x: Int) -> Room {
  claim lead <= result.left and result.right + lead <= @sea_width
  claim every slab in @slabs {
    slab.sweep().right + lead <= result.left or result.right + lead <= slab.sweep().left
  }

  var room = @whole_sea()
  for slab in @slabs {
    taken = slab.sweep()
    if taken.left + taken.right < 2 * x {
      room.left = max(room.left, taken.right + lead)
    } else {
      room.right = min(room.right, taken.left - lead)
    }
  }

  room
}

// The room that a floe will have when its neighbors have got to where they're wanted.
fn Pack.room_once_settled(self, number: Int) -> Room {
  spec own = @slabs[number].wanted
  claim lead <= result.left <= own.left and own.right <= result.right <= @sea_width - lead
  claim every slab in @slabs {
    slab.wanted.left >= own.left or slab.wanted.right + lead <= result.left
  }

  claim every slab in @slabs {
    slab.wanted.left <= own.left or result.right + lead <= slab.wanted.left
  }

  claim result.left == lead or any slab in @slabs { slab.wanted.right + lead == result.left }
  claim result.right + lead == @sea_width
    or any slab in @slabs { result.right + lead == slab.wanted.left }

  @between_neighbors(number, slab => slab.wanted)
}

// A floe that's dragged also keeps off the water that its neighbors have still to pass over, unless
// it has already been sent there after one of them.
fn Pack.room_clear_of_paths(self, number: Int) -> Room {
  spec own = @slabs[number].wanted
  claim lead <= result.left <= own.left and own.right <= result.right <= @sea_width - lead
  claim every slab in @slabs {
    slab.wanted.left >= own.left or slab.wanted.right + lead <= result.left
  }

  claim every slab in @slabs {
    slab.wanted.left <= own.left or result.right + lead <= slab.wanted.left
  }

  claim every slab in @slabs {
    path = slab.sweep()
    if is_clear_of(own, path) {
      path.right + lead <= result.left or result.right + lead <= path.left
    }
  }

  (clear, wanted) = (@between_neighbors(number, slab => slab.sweep()), @slabs[number].wanted)
  Room { left: min(clear.left, wanted.left), right: max(clear.right, wanted.right) }
}

// `taken` gives the water that a neighbor keeps for itself.
fn Pack.between_neighbors(self, number: Int, taken: fn(Slab) -> Floe) -> Room {
  left = @slabs[number].wanted.left
  var room = @whole_sea()
  for slab in @slabs {
    if slab.wanted.left < left { room.left = max(room.left, taken(slab).right + lead) }
    if slab.wanted.left > left { room.right = min(room.right, taken(slab).left - lead) }
  }

  room
}

fn Pack.whole_sea(self) -> Room { Room { left: lead, right: @sea_width - lead } }
