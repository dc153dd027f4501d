// Random choices that the same seed always repeats.
import shading

pub type Dice { next: Int }

pub fn Dice.new(seed: u32) -> Dice { Dice { next: Int(seed) * 1_000_003 } }

pub fn Dice.between(edit self, low: F32, high: F32) -> F32 {
  @next = @next +% 1
  shading.mix(low, high, shading.random(@next))
}

// Returns true with this probability.
pub fn Dice.chance(edit self, probability: F32) -> Bool { @between(0, 1) < probability }
