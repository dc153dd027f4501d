// What one tick does for the floes that are on their way, and why only a bird can stop them.
part of pack

// A floe that isn't in its place gets nearer to it, unless it's waiting for a bird under water, or
// is held up by another floe.
pub spec fn has_advanced(before: Slab, after: Slab, slabs: [Slab], colony: Colony) -> Bool {
  after.wanted == before.wanted and match after.waits_for {
    some(bird) => after.placed == before.placed
      and 0 <= bird < colony.sea.divers.size
      and colony.sea.divers[bird].spot.depth > 0
    none => way_to_go(after) <= max(way_to_go(before) - 1, 0)
      or (after.placed == before.placed and is_held_up(after, slabs))
  }
}

// Another floe is in the way, and has yet to get to its own place. A new floe may wait for that one
// to slide by, but one that's on the sea is only held up while some floe is waiting for a bird.
spec fn is_held_up(slab: Slab, slabs: [Slab]) -> Bool {
  (any other in slabs { slab.is_blocked_by(other) and not other.is_settled() })
    and (slab.placed is none or any other in slabs { other.waits_for is not none })
}

// How far a slab's edges are from where they're wanted. A new one is put straight there.
spec fn way_to_go(slab: Slab) -> Int {
  now = slab.placed else return 1
  (slab.wanted.left - now.left).abs() + (slab.wanted.right - now.right).abs()
}

// Each floe has yet to move on this tick, or has been refused, or has taken its step.
spec fn is_partway(before: [Slab], slabs: [Slab], to_move: [Bool]) -> Bool {
  slabs.size == before.size and to_move.size == before.size and every number, slab in slabs {
    stays = to_move[number] or slab.waits_for is not none
    slab.wanted == before[number].wanted
      and slab.placed == (if stays { before[number].placed } else { some(before[number].next()) })
      and if to_move[number] { slab.waits_for is none and not slab.is_settled() }
  }
}

// Floes can't hold each other up in a circle. One that's in another's way is bound the same way
// and hasn't moved either, and so on to the front of the row, where only a bird can be the reason.
proof fn jam_has_a_bird(before: [Slab], slabs: [Slab], to_move: [Bool], number: Int, ahead: Int) {
  require are_kept_apart(before) and are_kept_apart(slabs) and is_partway(before, slabs, to_move)
  require every k, slab in slabs {
    if to_move[k] {
      any other in slabs { slab.is_blocked_by(other) }
    }
  }

  require 0 <= number < slabs.size and to_move[number] and slabs[number].placed is not none
  require 0 <= ahead < slabs.size and slabs[number].is_blocked_by(slabs[ahead])
  claim any slab in slabs { slab.waits_for is not none }
  decreases if slabs[ahead].wanted.left < slabs[number].wanted.left {
    slabs[number].wanted.left
  } else {
    widest_sea - slabs[number].wanted.left
  }

  if to_move[ahead] and slabs.find_where(other => slabs[ahead].is_blocked_by(other)) is some(next) {
    jam_has_a_bird(before, slabs, to_move, ahead, next)
  }
}
