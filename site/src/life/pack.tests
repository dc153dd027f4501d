import ../rules/ice { ice_from }
import ../world { World, melt_ice, run_timing_rests }
import ./dice { Dice }

fn floating_colony() -> Colony {
  var dice = Dice(1)
  Colony(100, 4, edit dice)
}

test "a floe slides to where it's wanted, and stops a lead short of the next" {
  var pack = Pack(10_000), colony = floating_colony()
  expect pack.freeze(2000, 2000) == 0 and pack.freeze(8000, 2000) == 1
  pack.step(edit colony)
  pack.slide(0, 9000)
  pack.step(edit colony)
  expect colony.sea.ice.floes[0] == Floe { left: 1055, right: 3055 }

  for _ in 0..100 { pack.step(edit colony) }
  expect colony.sea.ice.floes
    == [Floe { left: 4400, right: 6400 }, Floe { left: 7000, right: 9000 }]
}

test "a floe can be stretched over all but the sides of the sea, and then there's no room for more" {
  var pack = Pack(10_000), colony = floating_colony()
  _ = pack.freeze(5000, 1000)
  pack.stretch(0, 4500, 20_000)
  pack.stretch(0, 9400, -5000)
  expect pack.slabs[0].wanted == Floe { left: 600, right: 9400 }
  expect pack.roomiest_place() is none and pack.freeze(300, 1000) is none

  pack.step(edit colony)
  pack.melt(edit colony)
  expect colony.sea.ice.floes.is_empty() and pack.roomiest_place() == 5000
}

// Floes 10 meters wide and a lead apart, from 30 meters on, which aren't numbered in their order.
fn tight_row(edit colony: Colony) -> Pack {
  var pack = Pack(10_000)
  for x in [5100, 3500, 6700] { _ = pack.freeze(x, 1000) }
  pack.step(edit colony)
  pack
}

test "the floes of a row set out on the same tick, and keep their distance" {
  var colony = floating_colony(), pack = tight_row(edit colony)
  way = each(-1, 1)
  pack.slide_all(way * 600)
  for tick in 1..=11 {
    pack.step(edit colony)
    expect colony.sea.ice.floes.map(floe => floe.left)
      == [4600, 3000, 6200].map(left => left + way * min(tick * 55, 600))
  }
}

test "a floe that's dragged while its row is on its way doesn't undo the press" {
  var colony = floating_colony(), pack = tight_row(edit colony)
  pack.slide_all(-600)
  pack.slide(0, each(0, 4600, 9000))
  for _ in 0..11 { pack.step(edit colony) }
  expect colony.sea.ice.floes.map(floe => floe.left) == [4000, 2400, 5600]
}

test "a floe that's dragged at a neighbor stops where that one is, even if it's about to leave" {
  var colony = floating_colony(), pack = tight_row(edit colony)
  pack.slide(1, 600)
  pack.slide(0, 0)
  for _ in 0..100 { pack.step(edit colony) }
  expect colony.sea.ice.floes.map(floe => floe.left) == [4600, 600, 6200]
}

test "the longest row that fits in the widest sea goes from side to side" {
  var world = World.under_way(236)
  world.melt_or_bring_back()
  for k in 0..16 { _ = world.pack.freeze(1000 + (k * 7 % 16) * 1400, 800) }
  for (distance, first) in [(600, 1200), (-600, 600)] {
    for _ in 0..5 { world.pack.slide_all(distance) }
    for _ in 0..15 * 60 { _ = step_and_watch(edit world, false) }
    expect world.colony.sea.ice.floes.map(floe => floe.left).sorted()
      == List.filled_by(16, k => first + k * 1400)
  }
}

test "a new floe that's sent past where another still is waits for that one to go by" {
  var pack = Pack(10_000), colony = floating_colony()
  _ = pack.freeze(7000, 800)
  pack.step(edit colony)
  _ = pack.freeze(8400, 800)
  for _ in 0..8 { pack.slide_all(-600) }
  pack.step(edit colony)
  expect colony.sea.ice.floes == [Floe { left: 6545, right: 7345 }]

  for _ in 0..100 { pack.step(edit colony) }
  expect colony.sea.ice.floes.map(floe => floe.left) == [1800, 3200]
}

test "new ice goes in the widest stretch of open water" {
  var pack = Pack(10_000)
  _ = pack.freeze(3000, 1000)
  expect pack.roomiest_place() == (4100 + 9400) / 2
}

test "all the water that a floe has still to pass over counts as closing" {
  var pack = Pack(10_000), colony = floating_colony()
  _ = pack.freeze(2000, 2000)
  pack.step(edit colony)
  expect pack.closing().is_empty()
  pack.slide(0, 7000)
  expect pack.closing() == [Floe { left: 1000, right: 9000 }]
}

// A sea with no ice, in which a floe from 10 to 90 meters would strand a bird that is deep down.
fn world_with_bird_in_the_way(seed: u32) -> World {
  ice = ice_from(1000, 9000)
  var world = World(100, seed: seed)
  while world.colony.sea.divers.all(diver => diver.spot.depth < 2000 or diver.is_safe(ice)) {
    world.step()
  }

  world
}

test "ice that would strand a bird waits for it, and closes once it's safe" {
  var world = world_with_bird_in_the_way(each(1, 2, 3, 4)), waits = 0
  _ = world.pack.freeze(5000, 8000)
  for _ in 0..20 * 60 {
    world.step()
    if world.pack.slabs[0].waits_for is some(bird) {
      expect world.colony.sea.divers[bird].is_under() and world.colony.sea.ice.floes.is_empty()
      waits += 1
    }
  }

  expect waits > 60 and world.colony.sea.ice.floes == [Floe { left: 1000, right: 9000 }]
}

test "no bird starts a dive where ice is on its way" {
  var world = world_with_bird_in_the_way(each(1, 2, 3, 4)), ticks = 0
  _ = world.pack.freeze(5000, 8000)
  world.step_in_pause()
  while not world.pack.slabs[0].is_settled() {
    before = copy world.colony.sea.divers
    world.step()
    for number, diver in world.colony.sea.divers {
      was_floating_there = not before[number].is_under() and 1000 < before[number].spot.x < 9000
      expect not (was_floating_there and diver.is_under())
    }

    ticks += 1
  }

  expect ticks > 60
}

test "birds walk off a wide floe, and go on feeding from its edges" {
  var world = World.under_way(100)
  world.melt_or_bring_back()
  _ = world.pack.freeze(5000, 6000)
  var rests = List.filled(world.colony.birds.size, 0)
  run_timing_rests(edit world, 40, edit rests)
  eaten = world.shoals.stock.eaten
  run_timing_rests(edit world, 40, edit rests)
  expect world.shoals.stock.eaten > eaten + 15
  expect rests.all(ticks => ticks < 35 * 60)
}

test "floes come back at once where they were going, even one that had yet to appear" {
  var world = World(100)
  _ = world.pack.freeze(2000, 2000)
  world.step_in_pause()
  world.pack.slide(0, 3000)
  world.step_in_pause()
  _ = world.pack.freeze(8000, 1000)
  world.melt_or_bring_back()
  expect world.colony.sea.ice.floes.is_empty() and world.pack.slabs.is_empty()

  world.melt_or_bring_back()
  expect world.colony.sea.ice.floes
    == [Floe { left: 3000, right: 5000 }, Floe { left: 7500, right: 8500 }]
  expect world.pack.melted.is_empty() and world.colony.closing.is_empty()
}

test "a bird that was just about to dive is left standing on the floe that comes back" {
  var world = World(100), divers = 0
  _ = world.pack.freeze(5000, 8000)
  world.melt_or_bring_back()
  while divers == 0 {
    var with_ice = copy world
    with_ice.melt_or_bring_back()
    with_ice.step()
    world.step()
    expect with_ice.colony.sea.ice.floes == [Floe { left: 1000, right: 9000 }]
    for number, diver in world.colony.sea.divers {
      if diver.is_under() and 1100 < diver.spot.x < 8900 {
        expect with_ice.colony.sea.divers[number].is_resting()
        divers += 1
      }
    }
  }
}

test "a floe that would strand a bird comes back once it's safe, and the others don't wait for it" {
  var world = world_with_bird_in_the_way(each(1, 2, 3, 4))
  (wide, narrow) = (Floe { left: 1000, right: 9000 }, Floe { left: 11_000, right: 11_800 })

  // No bird goes beyond 100 meters, so none can be in the narrow floe's way.
  world.pack = Pack { melted: [wide, narrow], sea_width: 13_000 }
  for _ in 0..3 {
    world.melt_or_bring_back()
    world.step_in_pause()
    expect world.colony.sea.ice.floes == [narrow] and world.pack.slabs[0].waits_for is not none
    world.melt_or_bring_back()
    expect world.pack.melted == [wide, narrow]
  }

  world.melt_or_bring_back()
  for _ in 0..20 * 60 {
    _ = step_and_watch(edit world, false)
    expect world.colony.sea.ice.floes.all(floe => floe == wide or floe == narrow)
  }

  expect world.colony.sea.ice.floes == [wide, narrow]
}

test "the longest row that fits in the widest sea comes back whole, over diving birds" {
  var world = World.under_way(236)
  world.melt_or_bring_back()
  for k in 0..16 { _ = world.pack.freeze(1000 + (k * 7 % 16) * 1400, 800) }
  row = world.pack.slabs.map(slab => slab.wanted)
  expect row.size == 16
  for _ in 0..3 {
    world.melt_or_bring_back()
    for _ in 0..10 * 60 { world.step() }
    world.melt_or_bring_back()
    for _ in 0..15 * 60 { _ = step_and_watch(edit world, false) }
    expect world.colony.sea.ice.floes == row
  }
}

type Reach = Int where -2000 <= it <= 12_000

type Change =
  | freeze(x: Reach, width: Reach)
  | slide(slab: u8, left: Reach)
  | stretch(slab: u8, anchor: Reach, x: Reach)
  | pull(slab: u8, is_right: Bool, x: Reach)
  | arrow(is_left: Bool)
  | melt
  | melt_or_bring_back
  | wait(ticks: u8)

// Where a press sends the floes, worked out a centimeter at a time. They all go on together, apart
// from those that are jammed against the side, or against one that is.
fn after_arrow(floes: [Floe], is_left: Bool) -> List<Floe> {
  var row = floes.map(floe => floe)
  for _ in 0..600 {
    var wall = if is_left { 600 } else { 9400 }, is_jammed = List.filled(row.size, false)
    while row.find_where(floe => wall == if is_left { floe.left } else { floe.right }) is some(k) {
      is_jammed[k] = true
      wall = if is_left { row[k].right + 600 } else { row[k].left - 600 }
    }

    for k in 0..row.size {
      step = if is_jammed[k] { 0 } else if is_left { -1 } else { 1 }
      row[k] = Floe { left: row[k].left + step, right: row[k].right + step }
    }
  }

  row
}

fn Pack.pull_as_seen(edit self, slab: Int, is_right: Bool, x: Int) {
  floe = @slabs[slab].placed else @slabs[slab].wanted
  @pull(slab, End { floe, sweep: @slabs[slab].sweep(), is_right }, x)
}

fn Pack.press_arrow(edit self, is_left: Bool) {
  expected = after_arrow(@slabs.map(slab => slab.wanted), is_left)
  @slide_all(if is_left { -600 } else { 600 })
  expect @slabs.map(slab => slab.wanted) == expected
}

// Whether a floe has less than a step to spare before another, at an end that's moving outward.
fn is_close_behind(floe: Floe, wanted: Floe, floes: [Floe]) -> Bool {
  floes.any(
    other => (wanted.left < floe.left and 600 <= floe.left - other.right < 655)
      or (wanted.right > floe.right and 600 <= other.left - floe.right < 655)
  )
}

// Moves the world on by a tick, or in a pause just the ice, and returns how many floes had to wait.
fn step_and_watch(edit world: World, is_paused: Bool) -> Int {
  before = world.pack.slabs.map(slab => slab.placed)
  if is_paused { world.step_in_pause() } else { world.step() }
  for number, slab in world.pack.slabs {
    if slab.waits_for is some(bird) {
      var slabs = copy world.pack.slabs
      slabs[number].placed = toward(slab.placed else slab.wanted, slab.wanted)
      refused = Ice.from_floes(slabs.filter_map(each => each.placed)) else panic("floes collided")
      expect not world.colony.sea.divers[bird].is_safe(refused)
    } else if slab.placed is some(floe) and floe == before[number] and floe != slab.wanted {
      expect is_close_behind(floe, slab.wanted, world.colony.sea.ice.floes)
    }
  }

  expect world.colony.sea.ice.floes == world.pack.slabs.filter_map(slab => slab.placed)
  world.pack.slabs.count(slab => slab.waits_for is not none)
}

// Returns how often a floe waited for a bird, which is never unless the change takes time.
fn make_change(edit world: World, change: Change, is_paused: Bool) -> Int {
  var waits = 0
  count = world.pack.slabs.size
  match change {
    :freeze(x, width) => _ = world.pack.freeze(x, width)
    :slide(slab, left) => if count > 0 { world.pack.slide(slab % count, left) }
    :stretch(slab, anchor, x) => if count > 0 { world.pack.stretch(slab % count, anchor, x) }
    :pull(slab, is_right, x) => if count > 0 { world.pack.pull_as_seen(slab % count, is_right, x) }
    :arrow(is_left) => world.pack.press_arrow(is_left)
    :melt => melt_ice(edit world)
    :melt_or_bring_back => world.melt_or_bring_back()
    :wait(ticks) => for _ in 0..ticks { waits += step_and_watch(edit world, is_paused) }
  }

  waits
}

test "however the ice is handled, it stays in the sea and ends up as wanted" (
  changes: List<Change>,
) {
  // A new sea is paused before any bird has dived, so there's none for the ice to wait for.
  var world = World(100)
  for change in changes + [Change.wait(200)] {
    expect make_change(edit world, change, is_paused: true) == 0
  }

  floes = world.colony.sea.ice.floes
  expect floes == world.pack.slabs.map(slab => slab.wanted)
  expect floes.all(floe => 600 <= floe.left and floe.right <= 9400)
}

// Makes the changes over a busy sea, and lets the ice settle. Returns how often a floe waited.
fn handle_ice_over_divers(seed: u32, changes: [(Change, Bool)]) -> Int {
  var world = World(100, seed: seed), waits = 0
  for _ in 0..15 * 60 { world.step() }
  for (change, is_paused) in changes {
    waits += make_change(edit world, change, is_paused)
    waits += step_and_watch(edit world, is_paused)
  }

  for _ in 0..45 * 60 {
    if world.pack.slabs.all(slab => slab.is_settled()) { break }
    waits += step_and_watch(edit world, false)
  }

  expect world.colony.sea.ice.floes == world.pack.slabs.map(slab => slab.wanted)
  waits
}

test "floes that are sent at each other while they wait for birds stay apart, and get there" {
  // The changes marked true are made in a pause, when a bird that's in the way stays there.
  changes: List<(Change, Bool)> = [
    (:freeze(1500, 1800), false),
    (:freeze(8500, 1800), false),
    (:wait(255), false),
    (:stretch(0, 600, 5000), true),
    (:stretch(1, 9400, 0), true),
    (:wait(255), true),
    (:wait(60), false),
    (:slide(0, 9000), false),
    (:stretch(1, 9400, 8000), false),
    (:stretch(0, 600, 9000), false),
    (:wait(255), true),
  ]

  expect [u32(1), 2, 3, 4].sum(seed => handle_ice_over_divers(seed, changes)) > 400
}

test "however the ice is handled over diving birds, it only waits for one in peril, and gets there" (
  seed: u32,
  changes: List<(Change, Bool)>,
) {
  set_time_limit(120s)
  _ = handle_ice_over_divers(seed, changes)
}
