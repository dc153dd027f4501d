// For the tests of how long a diver stays against a side of the sea.
import ../rules/diver { Diver }
import ./units { across_at }

// `ticks` has how long each bird has been under water within 2.1 meters of a side.
pub type SideWatch { sea_width: F32, ticks: List<Int> }

pub fn SideWatch.new(sea_width: F32, birds: Size) -> SideWatch {
  SideWatch { sea_width, ticks: List.filled(birds, 0) }
}

// Call this after every tick. It expects that no diver has been at a side for over 5 seconds.
pub fn SideWatch.check(edit self, divers: [Diver]) {
  for bird, diver in divers {
    is_at_side = not 210 < diver.spot.x < across_at(@sea_width) - 210
    @ticks[bird] = if is_at_side { @ticks[bird] + 1 } else { 0 }
    expect @ticks[bird] <= 5 * 60
    if not diver.is_under() { @ticks[bird] = 0 }
  }
}
