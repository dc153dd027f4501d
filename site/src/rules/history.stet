// What the rule for one tick adds up to over a whole dive, and the rest that follows it. The
// numbers are written out as README.md gives them, so that a slip in a constant is caught too.
part of diver

// A bird, and the ice that it had to reckon with in the next tick.
pub data Instant { diver: Diver, ice: Ice }

spec fn is_history(instants: [Instant]) -> Bool {
  every tick in 1..instants.size {
    follows(instants[tick - 1].diver, instants[tick].diver, instants[tick - 1].ice)
  }
}

// However the ice moves, a bird can't stay down for more ticks than it has units of air.
pub proof fn every_dive_ends(instants: [Instant]) {
  require is_history(instants) and every instant in instants { instant.diver.spot.depth > 0 }
  claim every tick in 0..instants.size { instants[tick].diver.air <= 24_000 - tick }
}

// A bird comes up at instant 1, and floats until the last. For each 30 units that its dive spent,
// it takes one more tick to have the full lungs that it needs to dive again.
pub proof fn rest_makes_up_for_the_dive(instants: [Instant]) {
  require is_history(instants) and instants.size >= 2 and instants[0].diver.spot.depth > 0
  require every tick in 1..instants.size { instants[tick].diver.spot.depth == 0 }
  claim every tick in 1..instants.size {
    spent = instants[1].diver.spending.total()
    instants[tick].diver.air == min(24_000 - spent + 30 * (tick - 1), 24_000)
  }
}
