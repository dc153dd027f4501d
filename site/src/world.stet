// Everything that lives in the sea, and the order in which it moves.
import ./life/colony { Colony }
import ./life/ledger { has_digested, is_accounted_for }
import ./life/curtain { Curtain }
import ./life/dice { Dice }
import ./life/pack { Pack, has_advanced }
import ./life/school { Move }
import ./life/shoals { Shoals }
import ./life/units { across_at, tick_seconds, ticks_per_second }
import ./rules/diver { follows }

const meters_per_bird = 4.6

// `width` is in meters.
pub type World {
  pub readonly width: F32,
  pub readonly shoals: Shoals,
  pub readonly colony: Colony,
  pub pack: Pack,
  pub readonly curtain: Curtain,
  pub readonly ticks: Int = 0,
  dice: Dice,
}
  claim @colony.agrees_with(@shoals.stock)
  // Nothing but a tick moves a bird, changes who has which fish, or changes a chick.
  claim every method except [step] {
    @colony.sea.divers == old @colony.sea.divers
      and @shoals.stock == old @shoals.stock
      and identical(@colony.birds, old @colony.birds)
  }

pub fn World.new(width: F32, seed: u32 = 1) -> World {
  var dice = Dice(seed)
  birds = (width / meters_per_bird).to_int_clamped(1, 60)
  shoals = Shoals(width, birds, edit dice)
  colony = Colony(width, birds, edit dice)
  World { width, shoals, colony, pack: Pack(across_at(width)), curtain: Curtain(birds), dice }
}

// A world with one floe, which has been running for long enough to have hung its first curtain.
pub fn World.under_way(width: F32) -> World {
  var world = World(width)
  _ = world.pack.freeze(across_at(width * 0.6), across_at(max(width * 0.15, 14)))
  for _ in 0..35 * ticks_per_second { world.step() }
  world
}

pub fn World.time(self) -> F32 { F32(@ticks) * tick_seconds }

// The claims carry the rules up to here, so that no code in between can go around them, as it would
// by stepping the sea twice, or putting a new sea or stock in the place of the old.
pub fn World.step(edit self) {
  spec sea = old @colony.sea
  spec stock = old @shoals.stock
  claim @colony.sea.divers.size == sea.divers.size
  claim every bird, after in @colony.sea.divers { follows(sea.divers[bird], after, sea.ice) }
  claim @shoals.stock.fates.size == stock.fates.size
  claim @shoals.stock.hatched >= stock.hatched and @shoals.stock.eaten >= stock.eaten
  claim every fish, after in @shoals.stock.fates {
    if stock.fates[fish] is :held(_) { after == stock.fates[fish] or after == :eaten }
  }

  claim every bird, after in @colony.birds { has_digested((old @colony.birds)[bird], after) }
  claim every bird in 0..@colony.birds.size {
    is_accounted_for((old @colony).account(bird, stock), @colony.account(bird, @shoals.stock))
  }

  claim @pack.slabs.size == old @pack.slabs.size
  claim @pack.melted == old @pack.melted
  claim every number, slab in @pack.slabs {
    has_advanced((old @pack.slabs)[number], slab, @pack.slabs, @colony)
  }

  @ticks += 1
  time = @time()
  @shoals.step(time, @colony.places_under_water(), edit @dice)
  events = @colony.step(edit @shoals, time, edit @dice)
  @move_ice()
  @curtain.record(@colony, events, @ticks)
}

// In a pause nothing swims, but the ice still goes where the viewer puts it.
pub fn World.step_in_pause(edit self) {
  claim @pack.slabs.size == old @pack.slabs.size
  claim @pack.melted == old @pack.melted
  claim every number, slab in @pack.slabs {
    has_advanced((old @pack.slabs)[number], slab, @pack.slabs, @colony)
  }

  @move_ice()
}

fn World.move_ice(edit self) {
  @pack.step(edit @colony)
  @colony.closing = @pack.closing()
}

fn World.melt_ice(edit self) {
  claim @pack.slabs.is_empty() and @colony.sea.ice.floes.is_empty()

  @pack.melt(edit @colony)
}

// The ice is put back before the birds' next tick, in which one could dive and so hold it up.
pub fn World.melt_or_bring_back(edit self) {
  // The floes on the sea and the melted ones change places.
  claim @pack.melted == (old @pack.slabs).map(slab => slab.wanted)
  claim @pack.slabs.map(slab => slab.wanted) == old @pack.melted

  // Each is in its place at once, or else is off the sea and waiting for a bird under water.
  claim every slab in @pack.slabs {
    match slab.waits_for {
      none => slab.placed == slab.wanted
      some(bird) => slab.placed is none and @colony.sea.divers[bird].spot.depth > 0
    }
  }

  claim if old @colony.sea.ice.floes == (old @pack.slabs).filter_map(slab => slab.placed) {
    @colony.sea.ice.floes == @pack.slabs.filter_map(slab => slab.placed)
  }

  // No fish moves and no time passes. World's own claim covers the birds and the chicks.
  claim identical(self, World { ..old self, pack: @pack, colony: @colony })

  if @pack.melted.is_empty() {
    @melt_ice()
  } else {
    @pack.bring_back()
    @move_ice()
  }
}

pub fn World.move_school(edit self, school: Int, move: Move, is_paused: Bool) {
  @shoals.move_school(school, move, is_paused)
}
