// All the schools, and the stock that says which of their fish are still swimming.
import shading { Vec2, vec2 }
import ../rules/stock { Stock }
import ./dice { Dice }
import ./school { Fish, Move, School, fish_per_school }
import ./units { tick_seconds }

// The schools start at these depths, from left to right. A narrow sea has only the first few.
const starting_depths: [F32; _] = [22, 48, 34, 17, 42]

// A fish that has been eaten is replaced after about this long, so a school that is hunted hard
// grows thin, and one that is left alone recovers.
const seconds_to_replace = 75

// The stock's numbers run through the first school, and then through the second, and so on.
pub type Shoals { pub readonly schools: List<School>, pub readonly stock: Stock, sea_width: F32 }

pub data Prey { number: Int, at: Vec2, velocity: Vec2 }

pub fn Prey.school(self) -> Int { @number / fish_per_school }

pub fn Shoals.new(sea_width: F32, birds: Size, edit dice: Dice) -> Shoals {
  count = (sea_width / 41).to_int_clamped(2, starting_depths.size)
  var schools = List<School>()
  for k in 0..count {
    x = sea_width * (F32(k) + 0.75) / (F32(count) + 0.5)
    schools.push(School(vec2(x, starting_depths[k]), edit dice))
  }

  Shoals { schools, stock: Stock(count * fish_per_school, birds), sea_width }
}

// `birds` has the places of the birds that are under water.
pub fn Shoals.step(edit self, time: F32, birds: [Vec2], edit dice: Dice) {
  for edit school in @schools {
    school.wander(time, @sea_width, edit dice)
    school.swim(birds, @sea_width)
  }

  @hatch_some(edit dice)
}

// Trying one number at a time is much cheaper than rolling the dice for every fish.
fn Shoals.hatch_some(edit self, edit dice: Dice) {
  total = @stock.fates.size
  if not dice.chance(F32(total) * tick_seconds / seconds_to_replace) { return }
  number = dice.between(0, F32(total)).to_int_clamped(0, total - 1)
  if @stock.fates[number] != :eaten { return }
  @stock.hatch(number)
  @schools[number / fish_per_school].hatch(number % fish_per_school)
}

pub fn Shoals.swimming(self) -> List<Fish> {
  var fish = List<Fish>()
  for k, school in @schools {
    for i, one in school.fish {
      if @stock.is_swimming(k * fish_per_school + i) { fish.push(one) }
    }
  }

  fish
}

// The nearest fish that a bird can see from here, if there is one within `range`.
pub fn Shoals.nearest(self, from: Vec2, range: F32) -> Prey? {
  var best: Prey? = none, least = range * range
  for k, school in @schools {
    if not school.is_near(from, range) { continue }
    for i, fish in school.fish {
      (number, squared) = (k * fish_per_school + i, (fish.at - from).length_squared())
      if squared < least and @stock.is_swimming(number) {
        (best, least) = (Prey { number, at: fish.at, velocity: fish.velocity }, squared)
      }
    }
  }

  best
}

pub fn Shoals.seize(edit self, prey: Prey, bird: Int) -> Bool { @stock.seize(prey.number, bird) }

pub fn Shoals.swallow(edit self, bird: Int) { @stock.swallow(bird) }

pub fn Shoals.hand_over(edit self, bird: Int, count: Size) { @stock.hand_over(bird, count) }

pub fn Shoals.move_school(edit self, school: Int, move: Move, is_paused: Bool) {
  @schools[school].move(move, is_paused, @sea_width)
}
