// The viewer's floes: where each is, where it's wanted, and which have melted. placing.stet decides
// where they're wanted, in the water that room.stet finds. moving.stet takes them there, and
// progress.stet shows that they arrive.
import ../rules/ice { Across, Floe, Ice, lead, narrowest_floe, widest_sea }
import ./colony { Colony }

part room, placing, moving, progress

// `placed` is none until the sea has let a new floe in. `waits_for` is the bird that's in its way.
pub data Slab { wanted: Floe, placed: Floe? = none, waits_for: Int? = none }

// All the surface that a slab covers now, or will pass over.
pub fn Slab.sweep(self) -> Floe {
  now = @placed else @wanted
  Floe { left: min(now.left, @wanted.left), right: max(now.right, @wanted.right) }
}

pub fn Slab.is_settled(self) -> Bool { @placed == @wanted }

// `melted` has the floes of the latest melt, each where it was wanted, for as long as they can be
// brought back. `sea_width` is in centimeters, like all lengths in this module.
pub type Pack {
  pub readonly slabs: List<Slab> = [],
  pub readonly melted: List<Floe> = [],
  sea_width: Across,
}
  // The floes are a lead apart, from each other and from the sides of the sea, both where they are
  // and where they're wanted. They're in the same order in both, so that they can all get there.
  claim every slab in @slabs {
    lead <= slab.sweep().left and slab.sweep().right + lead <= @sea_width
  }
  claim are_kept_apart(@slabs)
  // Melted floes have the sea to themselves, and are still a lead apart, so they all fit back in.
  claim @slabs.is_empty() or @melted.is_empty()
  claim every floe in @melted { lead <= floe.left and floe.right + lead <= @sea_width }
  claim every i, one in @melted {
    every j, other in @melted { i == j or is_clear_of(one, other) }
  }
  // Neither time nor an arrow key does anything to them.
  claim every method except [freeze, freeze_along, add_floe, melt, bring_back] {
    @melted == old @melted
  }

spec fn is_clear_of(a: Floe, b: Floe) -> Bool {
  a.right + lead <= b.left or b.right + lead <= a.left
}

spec fn is_left_of(a: Slab, b: Slab) -> Bool {
  a.wanted.right + lead <= b.wanted.left
    and if a.placed is some(one) and b.placed is some(other) { one.right + lead <= other.left }
}

spec fn are_kept_apart(slabs: [Slab]) -> Bool {
  every i, one in slabs {
    every j, other in slabs { i == j or is_left_of(one, other) or is_left_of(other, one) }
  }
}

pub fn Pack.new(sea_width: Across) -> Pack { Pack { sea_width } }

pub fn Pack.melt(edit self, edit colony: Colony) {
  claim @slabs.is_empty() and colony.sea.ice.floes.is_empty()

  if colony.place_ice(Ice()) is not none { return }
  @melted = @slabs.map(slab => slab.wanted)
  @slabs.clear()
}

// The floes come back as new ones, which the next step puts straight in their places.
pub fn Pack.bring_back(edit self) {
  proved require @slabs.is_empty()

  @slabs = @melted.map(floe => Slab { wanted: floe })
  @melted.clear()
}

// The stretches where birds shouldn't start a dive, since ice is on its way.
pub fn Pack.closing(self) -> List<Floe> {
  @slabs.filter(slab => not slab.is_settled()).map(slab => slab.sweep())
}
