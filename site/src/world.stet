// Everything that lives in the sea, and the order in which it moves.
import shading { vec2 }
import ./life/dice { Dice }
import ./life/school { School }
import ./life/units { tick_seconds }

// The schools start at these depths, from left to right. A narrow sea has only the first few.
const school_depths: [F32; _] = [27, 52, 38, 18, 46]

// `width` is in meters.
pub type World {
  pub readonly width: F32,
  pub readonly schools: List<School>,
  pub readonly ticks: Int = 0,
  dice: Dice,
}

pub fn World.new(width: F32, seed: u32 = 1) -> World {
  var dice = Dice(seed), schools = List<School>()
  school_count = (width / 44).to_int_clamped(2, school_depths.size)
  for k in 0..school_count {
    x = width * (F32(k) + 0.5) / F32(school_count)
    schools.push(School(vec2(x, school_depths[k]), edit dice))
  }

  World { width, schools, dice }
}

pub fn World.time(self) -> F32 { F32(@ticks) * tick_seconds }

pub fn World.step(edit self) {
  @ticks += 1
  time = @time()
  for edit school in @schools {
    school.wander(time, @width, edit @dice)
    school.swim([])
  }
}
