// Who has which fish. Birds and fish are known here only by their numbers. Once a fish has been
// eaten, its number can be given to a newly hatched one.

pub const full_beak = 3

pub type Fate = swimming | held(by: Int) | eaten
pub type Beakful = Int where 0 <= it <= full_beak

pub type Stock {
  pub readonly fates: List<Fate>,
  pub readonly beaks: List<Beakful>,
  pub readonly hatched: Int,
  pub readonly eaten: Int = 0,
}
  // A beak has just the fish that name that bird as their holder, so no fish is in two beaks.
  claim every bird in 0..@beaks.size { @beaks[bird] == @fates.count(fate => fate == :held(bird)) }
  claim every fate in @fates {
    if fate is :held(bird) { 0 <= bird < @beaks.size }
  }
  // Every fish that ever hatched is counted exactly once.
  claim @hatched == @fates.count(fate => fate == :swimming) + @beaks.sum() + @eaten
  claim every method {
    none_changes_hands(old @fates, @fates) and @beaks.size == old @beaks.size
  }

// Only a swimming fish can be caught, and it then stays with that bird until it's eaten.
spec fn none_changes_hands(before: [Fate], after: [Fate]) -> Bool {
  before.size == after.size and every fish in 0..before.size {
    after[fish] == before[fish] or match before[fish] {
      :swimming => after[fish] is :held(_)
      :held(_) => after[fish] == :eaten
      :eaten => after[fish] == :swimming
    }
  }
}

// Whether two lists differ nowhere, unless it's at this position.
pub spec fn is_same_but<T: Equal>(position: Int, before: [T], after: [T]) -> Bool {
  before.size == after.size and every i in 0..before.size { i == position or after[i] == before[i] }
}

pub fn Stock.new(fish: Size, birds: Size) -> Stock {
  claim result.fates.size == fish and result.fates.all(fate => fate == :swimming)
  claim result.beaks.size == birds and result.beaks.all(held => held == 0) and result.eaten == 0

  Stock { fates: List.filled(fish, Fate.swimming), beaks: List.filled(birds, 0), hatched: fish }
}

pub fn Stock.is_swimming(self, fish: Int) -> Bool { @fates[fish] == :swimming }

// Returns false if the fish has already been taken, or the bird's beak is full.
pub fn Stock.seize(edit self, fish: Int, bird: Int) -> Bool {
  claim result == (old @fates[fish] == :swimming and old @beaks[bird] < full_beak)
  claim if result { @fates[fish] == :held(bird) } else { identical(self, old self) }
  claim is_same_but(fish, old @fates, @fates) and is_same_but(bird, old @beaks, @beaks)
  claim if result { @beaks[bird] == old @beaks[bird] + 1 }
  claim @hatched == old @hatched and @eaten == old @eaten

  if not @is_swimming(fish) or @beaks[bird] == full_beak { return false }
  @fates[fish] = :held(bird)
  @beaks[bird] += 1
  true
}

// The bird eats all that it holds.
pub fn Stock.swallow(edit self, bird: Int) {
  claim @eaten == old @eaten + old @beaks[bird] and @hatched == old @hatched
  claim @beaks[bird] == 0 and is_same_but(bird, old @beaks, @beaks)
  claim @fates == (old @fates).map(fate => if fate == :held(bird) { Fate.eaten } else { fate })

  @fates = @fates.map(fate => if fate == :held(bird) { Fate.eaten } else { fate })
  @eaten += @beaks[bird]
  @beaks[bird] = 0
}

// The bird's chick eats this many of the fish that the bird holds.
pub fn Stock.hand_over(edit self, bird: Int, count: Size) {
  require count <= @beaks[bird]
  claim @eaten == old @eaten + count and @hatched == old @hatched
  claim @beaks[bird] == old @beaks[bird] - count and is_same_but(bird, old @beaks, @beaks)
  claim every fish, fate in old @fates {
    @fates[fish] == fate or (fate == :held(bird) and @fates[fish] == :eaten)
  }

  for _ in 0..count {
    fish = @fates.find(:held(bird)) else panic("a beak has the fish that it counts")
    @fates[fish] = :eaten
    @beaks[bird] -= 1
    @eaten += 1
  }
}

// Gives the number of a fish that has been eaten to a new one.
pub fn Stock.hatch(edit self, fish: Int) {
  require @fates[fish] == :eaten
  claim @fates[fish] == :swimming and is_same_but(fish, old @fates, @fates)
  claim @hatched == old @hatched + 1 and @beaks == old @beaks and @eaten == old @eaten

  @fates[fish] = :swimming
  @hatched += 1
}
