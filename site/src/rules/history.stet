// What the rule for one tick adds up to over a whole dive, and the rest that follows it. The
// numbers are written out as README.md gives them, so that a slip in a constant is caught too.
part of diver

// A bird, and the ice that it had to reckon with in the next tick.
pub data Instant { diver: Diver, ice: Ice }

spec fn is_history(instants: [Instant]) -> Bool {
  every tick in 1..instants.size {
    follows(instants[tick - 1].diver, instants[tick].diver, instants[tick - 1].ice)
  }
}

// However the ice moves, a bird can't stay down for more ticks than it has units of air.
pub proof fn every_dive_ends(instants: [Instant]) {
  require is_history(instants) and every instant in instants { instant.diver.spot.depth > 0 }
  claim every tick in 0..instants.size { instants[tick].diver.air <= 24_000 - tick }
}

// A bird comes up at instant 1, and floats or flies until the last. For each 30 units that its dive
// spent, it takes one more tick to have the full lungs that it needs to dive again.
pub proof fn rest_makes_up_for_the_dive(instants: [Instant]) {
  require is_history(instants) and instants.size >= 2 and instants[0].diver.spot.depth > 0
  require every tick in 1..instants.size { instants[tick].diver.spot.depth == 0 }
  claim every tick in 1..instants.size {
    spent = instants[1].diver.spending.total()
    instants[tick].diver.air == min(24_000 - spent + 30 * (tick - 1), 24_000)
  }
}

// A bird only lands clear of every floe. It only dives from such a place, on a full breath, and
// never straight from the air.
pub proof fn lands_and_dives_in_open_water(before: Diver, after: Diver, ice: Ice) {
  require follows(before, after, ice)
  claim if before.height > 0 and after.height == 0 {
    after.spot.depth == 0
      and every floe in ice.floes { after.spot.x <= floe.left or after.spot.x >= floe.right }
  }

  claim if before.spot.depth == 0 and after.spot.depth > 0 {
    before.height == 0
      and before.air == 24_000
      and every floe in ice.floes { before.spot.x <= floe.left or before.spot.x >= floe.right }
  }
}

pub proof fn a_flight_is_a_rest(before: Diver, after: Diver, ice: Ice) {
  require follows(before, after, ice) and (before.height > 0 or after.height > 0)
  claim (after.spot.x - before.spot.x).abs() + (after.height - before.height).abs() <= 40
  claim after.air == min(before.air + 30, 24_000)
}
