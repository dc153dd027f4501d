// What one tick may do to the chicks, and to the fish in the beaks. The numbers are written out as
// README.md gives them.
import ../rules/diver { Diver }
import ./bird { Bird }

// All the fish that a bird's chicks have had, counting 9 for each that has fledged.
pub spec fn brought_home(bird: Bird) -> Int {
  parent = bird.parent else return 0
  parent.burrow.fledged * 9 + parent.burrow.had
}

// All the ticks that they have spent digesting.
pub spec fn time_digesting(bird: Bird) -> Int {
  parent = bird.parent else return 0
  parent.burrow.fledged * 9 * 1200 + parent.burrow.growth
}

// A parent stays one, and its chick digests for just one tick, if it has anything left to digest.
pub spec fn has_digested(before: Bird, after: Bird) -> Bool {
  (after.parent is none) == (before.parent is none)
    and time_digesting(after) == min(time_digesting(before) + 1, brought_home(before) * 1200)
}

// Feeding doesn't make a chick grow.
pub spec fn has_not_grown(before: Bird, after: Bird) -> Bool {
  (after.parent is none) == (before.parent is none)
    and time_digesting(after) == time_digesting(before)
}

pub spec data Account { is_under: Bool, beak: Int, brought_home: Int }

pub spec fn account_of(bird: Bird, diver: Diver, beak: Int) -> Account {
  Account { is_under: diver.spot.depth > 0, beak, brought_home: brought_home(bird) }
}

// A bird that dives has an empty beak, and has swallowed what it had. At any other time, its own
// chick gains just the fish that leave its beak, so a beak loses none unless the bird has a chick.
pub spec fn is_accounted_for(before: Account, after: Account) -> Bool {
  given = after.brought_home - before.brought_home
  if after.is_under and not before.is_under {
    given == 0 and after.beak == 0
  } else {
    given == max(before.beak - after.beak, 0)
  }
}
