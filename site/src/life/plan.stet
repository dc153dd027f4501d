// Where a bird means to dive next, and why. A bird never knows where the schools are. It knows
// where it last caught a fish, and how full the beaks of the birds around it are.
import shading { Vec2, clamp, vec2 }
import ../rules/ice { Ice }
import ./dice { Dice }
import ./units { margin, meters }

// A bird can make out a beak from this many meters away.
const neighborhood = 34

pub type Source = probe | own_catch | neighbor(bird: Int)
pub data Plan { place: Vec2, source: Source }

// A bird that is resting at `x` with fish in its beak.
pub data Success { bird: Int, x: F32, fish: Int, caught_at: Vec2 }

// A guess, at any depth, and not far from the bird.
pub fn Plan.probe(x: F32, sea_width: F32, edit dice: Dice) -> Plan {
  Plan.guess_below(clamp(x + dice.between(-26, 26), 10, sea_width - 10), edit dice)
}

// A scout's guess, for which any open water is as likely as any other. The place is picked in a sea
// that has had its ice cut out, and the floes are then put back.
pub fn Plan.scouted(ice: Ice, sea_width: F32, edit dice: Dice) -> Plan {
  frozen = meters(ice.floes.sum(floe => floe.width()))
  var x = dice.between(margin, sea_width - margin - frozen)
  for floe in ice.floes.sorted_by(floe => floe.left) {
    if x > meters(floe.left) { x += meters(floe.width()) }
  }

  Plan.guess_below(x, edit dice)
}

fn Plan.guess_below(x: F32, edit dice: Dice) -> Plan {
  Plan { place: vec2(x, dice.between(14, 66)), source: :probe }
}

// A bird goes back to where it has just caught something, and otherwise tries somewhere new.
pub fn Plan.after_dive(last_catch: Vec2?, x: F32, sea_width: F32, edit dice: Dice) -> Plan {
  place = last_catch else return Plan.probe(x, sea_width, edit dice)
  Plan { place, source: :own_catch }
}

// Copies the neighbor with the fullest beak, if that has more than the bird's own `fish`. It's only
// a rough copy, since the bird has to judge the depth by how long that neighbor was gone.
pub fn Plan.copied(
  x: F32,
  fish: Int,
  successes: [Success],
  sea_width: F32,
  edit dice: Dice,
) -> Plan? {
  better = successes.filter(other => other.fish > fish and (other.x - x).abs() <= neighborhood)
  best = try better.min_by(other => (-other.fish, (other.x - x).abs()))
  guess = best.caught_at + vec2(dice.between(-4, 4), dice.between(-3, 3))

  // A bird could never get near enough to dive for a place that's outside the sea.
  Plan { place: vec2(clamp(guess.x, 0, sea_width), guess.y), source: :neighbor(best.bird) }
}
