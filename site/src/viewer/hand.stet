// What the viewer can take hold of, and what dragging it does. Places are in meters.
import shading { Vec2 }
import ../life/pack { End }
import ../life/school { school_radii, shallowest_fish }
import ../life/units { across_at, meters }
import ../rules/ice { Floe, Ice, draft }
import ../world { World }

// A school is picked up by a fish, or within `school_radii` of where it's seen, unless that's more
// than this many meters from any fish.
const far_from_fish = 8

// Ice is handled from this far above the surface to this far below it.
const surface_reach = 6

// A press that's this near to a fish is on it.
const fish_reach = 2

// `offset` is where the thing was held, so that it doesn't jump to the pointer. `anchor` is where
// the drag that froze a new floe began.
pub type Grip =
  | school(number: Int, offset: Vec2)
  | floe(slab: Int, offset: F32)
  | edge(slab: Int, end: End, offset: F32)
  | new_floe(slab: Int, anchor: Int)
  | open_water(x: F32)

pub fn grip_at(place: Vec2, world: World) -> Grip? {
  if is_among_fish(place, world.colony.sea.ice) and grip_on_fish(place, world) is some(grip) {
    grip
  } else if place.y.abs() < surface_reach {
    grip_on_surface(place.x, world)
  } else {
    grip_on_school(place, world)
  }
}

// Whether this is a place that fish come to, and where no floe is drawn over them.
fn is_among_fish(place: Vec2, ice: Ice) -> Bool {
  place.y >= shallowest_fish and (place.y >= meters(draft) or ice.is_open(across_at(place.x)))
}

// A floe that's on its way can also be held by its outline, wherever no ice lies over that.
fn grip_on_surface(x: F32, world: World) -> Grip {
  for slab, each in world.pack.slabs {
    floe = each.placed else continue
    if grip_on_floe(x, slab, floe, each.sweep()) is some(grip) { return grip }
  }

  for slab, each in world.pack.slabs {
    if grip_on_floe(x, slab, each.wanted, each.sweep()) is some(grip) { return grip }
  }

  :open_water(x)
}

fn grip_on_floe(x: F32, slab: Int, floe: Floe, sweep: Floe) -> Grip? {
  (left, right) = (meters(floe.left), meters(floe.right))
  if (x - left).abs() < 2.5 {
    return :edge(slab, End { floe, sweep, is_right: false }, x - left)
  }

  if (x - right).abs() < 2.5 {
    return :edge(slab, End { floe, sweep, is_right: true }, x - right)
  }

  if left < x < right { :floe(slab, x - left) } else { none }
}

fn grip_on_fish(place: Vec2, world: World) -> Grip? {
  number = (try world.shoals.nearest(place, fish_reach)).school()
  :school(number, place - world.shoals.schools[number].seen_at())
}

fn grip_on_school(place: Vec2, world: World) -> Grip? {
  if world.shoals.nearest(place, far_from_fish) is none { return none }
  var best: Grip? = none, least: F32 = 1
  for number, school in world.shoals.schools {
    offset = place - school.seen_at()
    away = (offset / school_radii).length()
    if away < least { (best, least) = (:school(number, offset), away) }
  }

  best
}

// The nearest bird, if there's one close enough to have been meant. A chick stands for its parent.
pub fn bird_at(place: Vec2, world: World) -> Int? {
  distances = List.filled_by(world.colony.birds.size, bird => {
    own = (world.colony.place(bird) - place).length()
    parent = world.colony.birds[bird].parent else return own
    min(own, (parent.chick_place - place).length())
  })

  nearest = try distances.min_by(distance => distance)
  if nearest < 3.5 { distances.find(nearest) } else { none }
}

// Dragging along open water starts a new floe, and from then on the hand is stretching it.
pub fn Grip.drag_to(edit self, place: Vec2, is_paused: Bool, edit world: World) {
  match copy self {
    :school(number, offset) => world.move_school(number, :drag(place, offset), is_paused)
    :floe(slab, offset) => world.pack.slide(slab, across_at(place.x - offset))
    :edge(slab, end, offset) => world.pack.pull(slab, end, across_at(place.x - offset))
    :new_floe(slab, anchor) => world.pack.stretch(slab, anchor, across_at(place.x))
    :open_water(x) => {
      if (place.x - x).abs() < 3 { return }
      slab = world.pack.freeze_along(across_at(x), across_at(place.x)) else return
      self = :new_floe(slab, across_at(x))
    }
  }
}
