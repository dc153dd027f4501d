// Moves the floes to where they're wanted. Each edges toward its place a little at a time, and
// waits whenever the sea refuses the next step for the sake of a bird, or another floe is in its
// way.
part of pack

// In centimeters for each tick.
const sliding_speed = 55

// Where the floe would be after its next step. A new one is put straight in its place.
fn Slab.next(self) -> Floe { toward(@placed else @wanted, @wanted) }

// Floes never pass each other, so the one that's wanted farther left has to stay on the left.
fn Slab.is_blocked_by(self, other: Slab) -> Bool {
  there = other.placed else return false
  (other.wanted.left < @wanted.left and @next().left < there.right + lead)
    or (other.wanted.left > @wanted.left and @next().right + lead > there.left)
}

pub fn Pack.step(edit self, edit colony: Colony) {
  claim never panics
  claim terminates
  claim @slabs.size == old @slabs.size
  claim every number, slab in @slabs { has_advanced((old @slabs)[number], slab, @slabs, colony) }
  claim if old colony.sea.ice.floes == old @placed_floes() {
    colony.sea.ice.floes == @placed_floes()
  }

  spec before = @slabs
  @slabs = @slabs.map(slab => Slab { ..slab, waits_for: none })

  // A floe takes its step as soon as the one ahead has made room, so that a row moves as one.
  var to_move = @slabs.map(slab => not slab.is_settled())
  while @first_with_room(to_move) is some(number) {
    invariant colony.sea.divers == old colony.sea.divers and is_partway(before, @slabs, to_move)
    invariant every slab in @slabs {
      if slab.waits_for is some(bird) {
        0 <= bird < colony.sea.divers.size and colony.sea.divers[bird].spot.depth > 0
      }
    }

    invariant if old colony.sea.ice.floes == old @placed_floes() {
      colony.sea.ice.floes == @placed_floes()
    }

    decreases to_move.count(it => it)

    to_move[number] = false
    @advance(number, edit colony)
  }

  prove every number in 0..@slabs.size {
    if to_move[number] { is_held_up(@slabs[number], @slabs) }
  } by {
    ahead = @slabs.find_where(other => @slabs[number].is_blocked_by(other))
    if ahead is some(other) and @slabs[number].placed is not none {
      jam_has_a_bird(before, @slabs, to_move, number, other)
    }
  }
}

fn Pack.first_with_room(self, to_move: [Bool]) -> Int? {
  for number, slab in @slabs {
    if to_move[number] and not @slabs.any(other => slab.is_blocked_by(other)) { return number }
  }

  none
}

fn Pack.advance(edit self, number: Int, edit colony: Colony) {
  proved require 0 <= number < @slabs.size
  proved require every other in @slabs { not @slabs[number].is_blocked_by(other) }

  slab = copy @slabs[number]
  @slabs[number].placed = slab.next()
  proposed = Ice.from_floes(@placed_floes()) else panic("floes are kept apart")
  if colony.place_ice(proposed) is some(bird) { @slabs[number] = Slab { ..slab, waits_for: bird } }
}

fn Pack.placed_floes(self) -> List<Floe> {
  claim result == @slabs.filter_map(slab => slab.placed)
  claim every i in 0..result.size {
    every j in 0..i { is_clear_of(result[i], result[j]) }
  }

  var floes = List<Floe>()
  for slab in @slabs {
    if slab.placed is some(floe) { floes.push(floe) }
  }

  floes
}

fn toward(now: Floe, wanted: Floe) -> Floe {
  Floe {
    left: now.left + (wanted.left - now.left).clamp(-sliding_speed, sliding_speed),
    right: now.right + (wanted.right - now.right).clamp(-sliding_speed, sliding_speed),
  }
}
