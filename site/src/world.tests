import shading { Vec2, vec2 }
import ./life/bird { Bird }
import ./life/plan { Plan }
import ./life/school { center_to }
import ./life/sides { SideWatch }
import ./rules/diver { Diver }
import ./rules/ice { Floe }
import ./rules/stock { Stock }

// The widths that a window can give a sea, in meters. A laptop's is about 185.
type Width = Int where 60 <= it <= 236

fn World.run_for(edit self, seconds: Int) {
  for _ in 0..seconds * 60 { @step() }
}

// Runs the world, and counts the ticks that each bird has floated since it last came up.
pub fn run_timing_rests(edit world: World, seconds: Int, edit rests: List<Int>) {
  for _ in 0..seconds * 60 {
    before = copy world.colony.sea.divers
    world.step()
    for bird, diver in world.colony.sea.divers {
      if before[bird].is_under() and not diver.is_under() { rests[bird] = 0 }
      if before[bird].is_resting() and diver.is_resting() { rests[bird] += 1 }
    }
  }
}

// Melts the sea even if it has no ice, when the viewer's press would bring ice back.
pub fn melt_ice(edit world: World) { world.melt_ice() }

// Runs the world with its schools pinned to one depth, and returns the depths of the birds' plans,
// leaving out the probes.
fn World.plans_after_holding_fish_at(edit self, depth: F32, seconds: Int) -> List<F32> {
  for _ in 0..seconds * 60 {
    for school in 0..@shoals.schools.size {
      @shoals.move_school(school, center_to(vec2(25 + F32(school) * 40, depth)), is_paused: false)
    }

    @step()
  }

  @colony.birds.filter(bird => bird.plan.source != :probe).map(bird => bird.plan.place.y)
}

fn median(values: [F32]) -> F32 { values.sorted_by(value => value)[values.size / 2] }

test "the birds learn where the fish are, and learn again when they are moved deeper" {
  set_time_limit(120s)
  (width, seed) = each((90, 1), (90, 2), (185, 3), (236, 4))
  var world = World(F32(width), seed: u32(seed))
  shallow = world.plans_after_holding_fish_at(18, 70)
  expect shallow.size > 12 and 13 < median(shallow) < 23

  deep = world.plans_after_holding_fish_at(50, 120)
  expect deep.size > 12 and 44 < median(deep) < 56
}

test "fish at the very bottom are all but out of reach" {
  var near = World(90), far = World(90)
  _ = near.plans_after_holding_fish_at(30, 120)
  _ = far.plans_after_holding_fish_at(90, 120)
  expect far.shoals.stock.eaten * 20 < near.shoals.stock.eaten
}

test "a school goes down to 75 meters, and none of its fish below 81, even if birds follow it" {
  set_time_limit(120s)
  (seed, meters_a_second) = each((1, 0.5), (2, 1.0), (3, 70.0))
  var world = World(60, seed: u32(seed))
  for _ in 0..150 {
    for school in 0..world.shoals.schools.size {
      world.move_school(school, :shift(vec2(0, F32(meters_a_second))), is_paused: false)
    }

    for _ in 0..60 {
      world.step()
      expect world.shoals.schools.all(school => school.fish.all(fish => fish.at.y < 81))
    }
  }

  expect world.shoals.schools.all(school => 74 < school.center.y <= 75)
}

test "the world's own schools sink when its birds hunt them, and climb when its night falls" {
  var hunted = World(60), left_alone = World(60)
  hunted.run_for(100)
  for tick in 1..=100 * 60 {
    left_alone.shoals.step(F32(tick) / 60, [], edit left_alone.dice)
  }

  expect hunted.mean_school_depth() > left_alone.mean_school_depth() + 2

  at_noon = hunted.mean_school_depth()
  hunted.run_for(130)
  expect hunted.mean_school_depth() < at_noon - 4
}

test "the world's own birds see fish sooner by day than by night" {
  var night = World { ..World(60), ticks: 195 * 60 }, sooner = 0
  for _ in 0..25 * 60 {
    var noon = World { ..night, ticks: 100 * 60 }
    night.step()
    noon.step()
    for bird, diver in night.colony.sea.divers {
      if diver.effort == :descending and noon.colony.sea.divers[bird].effort == :chasing {
        sooner += 1
      }
    }
  }

  expect sooner > 50
}

fn World.mean_school_depth(self) -> F32 {
  @shoals.schools.sum(school => school.center.y) / F32(@shoals.schools.size)
}

test "through a whole day and night, every bird keeps diving and gets something to eat" {
  var world = World(70)
  birds = world.colony.birds.size
  var rests = List.filled(birds, 0), has_eaten = List.filled(birds, false)
  for _ in 0..240 {
    run_timing_rests(edit world, 1, edit rests)
    for number in 0..birds {
      expect rests[number] < 20 * 60
      if world.shoals.stock.beaks[number] > 0 { has_eaten[number] = true }
    }
  }

  expect has_eaten.all(it => it)
  expect world.shoals.swimming().size > 150
}

// A rest is 13.4 seconds at most, and a new plan takes 1.5 to think over. In a wide sea, a bird may
// also have a long way to paddle.
test "in every sea, a bird only stays up to rest and to get somewhere, and all of them are fed" {
  set_time_limit(120s)
  (width, seed) = each((60, 2), (104, 4), (185, 5), (236, 3))
  var world = World(F32(width), seed: u32(seed))
  _ = world.pack.freeze(width * 60, width * 15)
  birds = world.colony.birds.size
  var paddled = List.filled(birds, F32(0)), dives = List.filled(birds, 0)
  var rests = List.filled(birds, 0), has_eaten = List.filled(birds, false)
  for _ in 0..240 {
    places = List.filled_by(birds, bird => world.colony.place(bird))
    run_timing_rests(edit world, 1, edit rests)
    for number in 0..birds {
      (from, to) = (places[number], world.colony.place(number))
      paddled[number] = if from.y != 0 { 0 } else { paddled[number] + (to.x - from.x).abs() }
      if to.y == 0 { expect F32(rests[number]) / 60 < 16 + paddled[number] / 3 }
      if from.y <= 0 and to.y > 0 { dives[number] += 1 }
      if world.shoals.stock.beaks[number] > 0 { has_eaten[number] = true }
    }
  }

  expect dives.all(count => count >= 7) and has_eaten.all(it => it)
  expect world.shoals.swimming().size > world.shoals.stock.fates.size / 3
}

// What the birds had and meant to do at the start of a tick.
data Before { stock: Stock, divers: List<Diver>, birds: List<Bird> }

fn World.before_tick(self) -> Before {
  Before { stock: @shoals.stock, divers: @colony.sea.divers, birds: @colony.birds }
}

// How often each rule had something to say.
data Seen { copies: Int = 0, catches: Int = 0, full_beaks: Int = 0 }

// Runs the world, and checks the birds' conduct after every tick.
fn World.watch_for(edit self, seconds: Int) -> Seen {
  var seen = Seen {}
  for _ in 0..seconds * 60 {
    before = @before_tick()

    @step()
    seen.copies += @check_copies(before)
    seen.catches += @check_catches(before)
    seen.full_beaks += @check_beaks(before)
    @check_splashes(before)
    expect @colony.sea.divers.all(diver => 200 <= diver.spot.x <= across_at(@width) - 200)
  }

  seen
}

// Birds only copy while they're afloat, from a neighbor that is too, and whose beak is fuller than
// their own.
fn World.check_copies(self, before: Before) -> Int {
  var copies = 0
  for number, bird in @colony.birds {
    if bird.plan != before.birds[number].plan and bird.plan.source is :neighbor(other) {
      expect before.stock.beaks[other] > before.stock.beaks[number]
      expect before.divers[other].is_resting() and not @colony.sea.divers[other].is_flying()
      expect before.divers[number].is_resting() and not @colony.sea.divers[number].is_flying()
      expect (@colony.place(other) - @colony.place(number)).length() < 35
      copies += 1
    }
  }

  copies
}

// A fish is only ever caught by a bird that is chasing it, and is beside it.
fn World.check_catches(self, before: Before) -> Int {
  var catches = 0
  for number, fate in @shoals.stock.fates {
    if fate is :held(bird) and fate != before.stock.fates[number] {
      fish = @shoals.schools[number / 190].fish[number % 190]
      expect (fish.at - @colony.place(bird)).length() < 1
      expect @colony.sea.divers[bird].effort == :chasing
      expect @colony.birds[bird].last_catch == fish.at
      catches += 1
    }
  }

  catches
}

// A bird turns back as soon as its beak is full, and shows its catch until it dives again or
// gives it to its own chick.
fn World.check_beaks(self, before: Before) -> Int {
  var full_beaks = 0
  for number, diver in @colony.sea.divers {
    (had, has) = (before.stock.beaks[number], @shoals.stock.beaks[number])
    is_plunging = diver.is_under() and not before.divers[number].is_under()
    given = brought_home(@colony.birds[number]) - brought_home(before.birds[number])
    if given == 0 {
      expect if is_plunging { has == 0 } else { had <= has <= had + 1 }
    } else {
      expect has == had - given and @colony.birds[number].parent?.errand == :feeding
    }

    if diver.is_under() and had == 3 and has == 3 {
      expect diver.effort == :returning
      full_beaks += 1
    }
  }

  full_beaks
}

// All the fish that a bird's chicks have had.
fn brought_home(bird: Bird) -> Int {
  bird.parent.map(parent => parent.burrow.fledged * 9 + parent.burrow.had) else 0
}

// There's a splash wherever a bird goes under or comes up, and nowhere else.
fn World.check_splashes(self, before: Before) {
  var places = List<Vec2>()
  for number, diver in @colony.sea.divers {
    if diver.is_under() != before.divers[number].is_under() { places.push(@colony.place(number)) }
  }

  expect @curtain.splashes.filter(mark => mark.born == @time()).map(mark => mark.at) == places
}

test "birds copy fuller beaks, catch fish that are beside them, and turn back when full" {
  (width, seed) = each((70, 1), (90, 1), (60, 2), (185, 3), (236, 4))
  var world = World(F32(width), seed: u32(seed))
  early = world.watch_for(40)
  expect early.catches > 20 and early.full_beaks > 0
  expect early.copies + world.watch_for(80).copies > 10
}

test "the birds keep to that in a sea of any width, with any luck, around a floe" (
  width: Width,
  seed: u32,
) {
  set_time_limit(120s)
  var world = World(F32(width), seed: seed)
  _ = world.pack.freeze(width * 60, width * 15)
  expect world.watch_for(25).catches > 0
}

// Checks each parent's conduct over one tick, and returns how many landed. `afloat` has the ticks
// since each bird last came up, and `scouted` the place where each has yet to dive as a scout.
fn World.check_parents(
  self,
  before: Before,
  edit afloat: List<Int>,
  edit scouted: List<Plan?>,
) -> Int {
  var landings = 0
  for number, bird in @colony.birds {
    (was, now) = (before.divers[number], @colony.sea.divers[number])
    parent = bird.parent else {
      expect not now.is_flying()
      continue
    }

    afloat[number] = if was.is_under() { 0 } else { afloat[number] + 1 }
    if was.is_resting() and now.is_under() { expect afloat[number] >= 180 }
    if was.is_resting() and now.is_flying() { expect afloat[number] == 180 }
    if was.is_flying() and not now.is_flying() { landings += 1 }
    expect now.is_flying() == parent.errand.is_away

    if parent.errand == :scouting { scouted[number] = bird.plan }
    if scouted[number] is some(plan) { expect plan == bird.plan and plan.source == :probe }
    if now.is_under() { scouted[number] = none }
  }

  landings
}

type Shift = Int where -3000 <= it <= 3000

test "parents keep to their rules in a sea of any width, with any luck, while the ice moves" (
  width: Width,
  seed: u32,
  shifts: [Shift; 6],
) {
  set_time_limit(240s)
  var world = World(F32(width), seed: seed), landings = 0
  _ = world.pack.freeze(width * 50, width * 40)
  birds = world.colony.birds.size
  var afloat = List.filled(birds, 180), scouted: List<Plan?> = List.filled(birds, none)
  for shift in shifts {
    world.pack.slide_all(shift)
    for _ in 0..10 * 60 {
      before = world.before_tick()
      world.step()
      landings += world.check_parents(before, edit afloat, edit scouted)
      _ = world.check_copies(before) + world.check_beaks(before)
      expect world.colony.sea.divers.all(diver => 200 <= diver.spot.x <= width * 100 - 200)
    }
  }

  expect landings > 0
}

test "with one floe over all but 6 meters at each side, parents still land, dive and feed" {
  set_time_limit(120s)
  (width, seed) = each((60, 1), (104, 2), (185, 1))
  var world = World(F32(width), seed: u32(seed))
  _ = world.pack.freeze(width * 50, width * 100)
  world.step_in_pause()
  expect world.colony.sea.ice.floes == [Floe { left: 600, right: width * 100 - 600 }]

  // A parent only flies after a dive, so a second landing shows that it dived after the first.
  var landings = List.filled(world.colony.birds.size, 0)
  for _ in 0..240 * 60 {
    before = copy world.colony.sea.divers
    world.step()
    for number, diver in world.colony.sea.divers {
      if before[number].is_flying() and not diver.is_flying() { landings[number] += 1 }
    }
  }

  expect landings.count(count => count >= 2) == world.colony.parents().size
  expect world.colony.birds.count(bird => brought_home(bird) > 0) * 2 > world.colony.parents().size
}

// How far from a side a school is put, and how deep, in meters.
type Inset = Int where 0 <= it <= 14
type Depth = Int where 0 <= it <= 75

test "wherever the schools and the ice are, no diver stays at a side for over 5 seconds" (
  seed: u32,
  places: [(Bool, Inset, Depth); 2],
  floe: (u8, u8),
) {
  set_time_limit(240s)
  var world = World(60, seed: seed)
  _ = world.pack.freeze(Int(floe.0) * 25, Int(floe.1) * 25)
  for school, (is_right, inset, depth) in places {
    world.move_school(
      school,
      center_to(vec2(F32(if is_right { 60 - inset } else { inset }), F32(depth))),
      is_paused: false,
    )
  }

  var watch = SideWatch(60, world.colony.birds.size)
  for _ in 0..60 * 60 {
    world.step()
    watch.check(world.colony.sea.divers)
  }
}
