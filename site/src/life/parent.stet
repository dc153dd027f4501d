// What a bird that has a chick does besides fishing.
import shading { Vec2 }
import ../rules/burrow { Burrow }
import ../rules/diver { Aloft, Diver }
import ../rules/stock { Beakful }
import ./cliff
import ./units { ticks_per_second }

// How long a parent floats after a dive before it decides, and how long it stays at the burrow.
const ticks_to_decide = 3 * ticks_per_second
const ticks_to_feed = ticks_per_second

const feedings_per_scouting = 3

// A parent that is `fishing` is like any other bird. `is_away` says whether it's off the water.
pub table Errand | is_away: Bool {
  fishing        | false
  deciding       | false
  flying_home    | true
  feeding        | true
  flying_back    | true
  scouting       | true
}

// `ticks` is how long ago the errand began. `since_fledging` is how many ticks ago the last chick
// left. `feedings` runs on from one chick to the next.
pub type Parent {
  pub readonly burrow: Burrow = Burrow(),
  pub readonly chick_place: Vec2,
  pub readonly errand: Errand = :fishing,
  pub readonly ticks: Int = 0,
  pub readonly since_fledging: Int? = none,
  feedings: Int = 0,
}

pub fn Parent.new(chick_place: Vec2) -> Parent { Parent { chick_place } }

pub fn Parent.perch(self) -> Aloft { cliff.perch_beside(@chick_place) }

fn Parent.begin(edit self, errand: Errand) { (@errand, @ticks) = (errand, 0) }

pub fn Parent.come_up(edit self) { @begin(:deciding) }

pub fn Parent.land(edit self) { @begin(:fishing) }

// This comes first in a tick, so a parent that decides to fly is in the air by the end of it.
pub fn Parent.start_tick(edit self, fish: Beakful, is_copying: Bool) {
  fledged = @burrow.fledged
  @burrow.digest()
  @since_fledging = if @burrow.fledged > fledged {
    0
  } else {
    @since_fledging.map(ticks => ticks + 1)
  }

  @ticks += 1
  if @errand == :deciding and @ticks == ticks_to_decide {
    @begin(@decision(fish, is_copying))
  } else if @errand == :feeding and @ticks == ticks_to_feed {
    @begin(if @feedings % feedings_per_scouting == 0 { :scouting } else { :flying_back })
  }
}

fn Parent.decision(self, fish: Beakful, is_copying: Bool) -> Errand {
  if fish > 0 and @burrow.room() > 0 { return :flying_home }
  if fish == 0 and @burrow.is_hungry() and not is_copying { :scouting } else { :fishing }
}

// If the parent has just got home, this returns how many of its fish the chick takes.
pub fn Parent.feed_on_arrival(edit self, diver: Diver, fish: Beakful) -> Size {
  is_home = Aloft { x: diver.spot.x, height: diver.height } == @perch()
  if @errand != :flying_home or not is_home { return 0 }
  @begin(:feeding)
  @feedings += 1
  @burrow.feed(fish)
}
