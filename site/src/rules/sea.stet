// The birds and the ice together. Other modules can only change them through these methods, so
// nothing that a bird plans or the viewer does can break the rules here.
import ./diver { Diver, Wish, follows, is_heeded }
import ./ice { Across, Ice, draft }

pub type Sea { pub readonly ice: Ice, pub readonly divers: List<Diver> }
  claim every diver in @divers { diver.is_safe(@ice) }

// Every bird starts at the surface, so any ice will do.
pub fn Sea.new(take ice: Ice) -> Sea { Sea { ice, divers: [] } }

pub fn Sea.add_bird(edit self, x: Across, air: diver.Air) {
  claim @ice == old @ice and @divers == old @divers + [Diver.afloat(x, air)]

  @divers.push(Diver.afloat(x, air))
}

// Moves every bird on by one tick. There is one wish for each.
pub fn Sea.step(edit self, wishes: [Wish]) {
  require wishes.size == @divers.size
  claim never panics
  claim @ice == old @ice and @divers.size == old @divers.size
  claim every i, after in @divers { follows((old @divers)[i], after, @ice) }
  claim every i, after in @divers { is_heeded(wishes[i], (old @divers)[i], after, @ice) }

  for i, wish in wishes { @divers[i].act(wish, @ice) }
}

// Replaces the ice, unless that would strand a bird or hit one. Then nothing changes, and the
// result is the number of such a bird.
pub fn Sea.place_ice(edit self, take ice: Ice) -> Int? {
  claim never panics
  claim @divers == old @divers
  claim match result {
    none => @ice == ice
    some(bird) => @ice == old @ice and 0 <= bird < @divers.size and is_in_peril(@divers[bird], ice)
  }

  in_the_way = @divers.find_where(diver => not diver.is_safe(ice))
  if in_the_way is none { @ice = ice }
  in_the_way
}

// Whether a bird is under water, and is inside a floe or has no gap in the ice within its reach.
// This is said from the bird's side, without the helpers that the rules use.
pub spec fn is_in_peril(diver: Diver, ice: Ice) -> Bool {
  is_hit = any floe in ice.floes {
    floe.left < diver.spot.x < floe.right and diver.spot.depth < draft
  }

  has_way_out = any gap: Across {
    (gap - diver.spot.x).abs() + diver.spot.depth <= diver.air
      and every floe in ice.floes { gap <= floe.left or gap >= floe.right }
  }

  diver.spot.depth > 0 and (is_hit or not has_way_out)
}

pub proof fn nobody_drowns(sea: Sea, diver: Diver) {
  require sea.divers.has(diver) and diver.spot.depth > 0
  claim diver.air > 0 and not is_in_peril(diver, sea.ice)
}
